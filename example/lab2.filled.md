# Lab 2: Debouncing a button

A timer samples the button once a millisecond.

```c
button.c
   : ... lines 1-8 skipped ...
 9 | static volatile uint8_t stable_ms;  <-- (1)
11 |
12 | ISR(TIMER0_COMPA_vect)
13 | {
15 |     if (PIND & _BV(PD2))
16 |         stable_ms = 0;
17 |     else if (stable_ms < DEBOUNCE_MS)
18 |         stable_ms++;
20 | }
21 |
22 | int main(void)
23 | {
   : ... lines 24-29 skipped ...
30 |     TCCR0A = _BV(WGM01);
31 |     TCCR0B = _BV(CS01) | _BV(CS00);
32 |     OCR0A = 249;  // 1 ms  <-- (2)
33 |     TIMSK0 = _BV(OCIE0A);
   : ... lines 34-46 skipped ...
47 | }
```

- **(1)** The interrupt changes this, so the compiler must read it afresh each time.
- **(2)** 16 MHz / 64 / 250 gives 1,000 interrupts a second.

The main loop reads the counter from (1), and acts once on each press that has lasted
`20` ms.

```c
button.c
   : ... lines 1-21 skipped ...
22 | int main(void)
23 | {
   : ... lines 24-36 skipped ...
37 |     for (;;) {
   : ... lines 38-39 skipped ...
40 |         if (is_pressed && !was_pressed) {
42 |             PINB = _BV(PB5);  <-- (3)
43 |         }
   : ... lines 44-45 skipped ...
46 |     }
47 | }
```

- **(3)** Writing a 1 to a `PIN` register toggles that output.

**Try it:** change line 32 to sample twice as often. What else has to change?
