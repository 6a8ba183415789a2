The main loop blinks the LED.

@@excerpt(blink.c, blink)

@@explain(toggle) This flips the LED, every @@value(blink.c, PAUSE_MS) ms.
