Finish this function. Why does it have to wait?

@@excerpt(adc.c)
@@answer(why)

The result isn't ready until the conversion ends.
@@end(why)
