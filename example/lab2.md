# Lab 2: Debouncing a button

A timer samples the button once a millisecond.

@@excerpt(button.c, tick)

- @@explain(volatile) The interrupt changes this, so the compiler must read it afresh each time.
- @@explain(period) 16 MHz / 64 / 250 gives 1,000 interrupts a second.

The main loop reads the counter from @@ref(volatile), and acts once on each press that has lasted
@@value(button.c, DEBOUNCE_MS) ms.

@@excerpt(button.c, toggle)

- @@explain(pin-trick) Writing a 1 to a `PIN` register toggles that output.

**Try it:** change line @@line(period) to sample twice as often. What else has to change?
