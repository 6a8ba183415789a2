// Lab 2: a debounced button toggles the LED on an ATmega328P.
#include <avr/interrupt.h>
#include <avr/io.h>
#include <stdbool.h>

#define DEBOUNCE_MS 20

// @@begin(tick)
static volatile uint8_t stable_ms;  // @@callout(volatile)
// @@end(tick)

ISR(TIMER0_COMPA_vect)
{
    // @@begin(tick)
    if (PIND & _BV(PD2))
        stable_ms = 0;
    else if (stable_ms < DEBOUNCE_MS)
        stable_ms++;
    // @@end(tick)
}

int main(void)
{
    bool was_pressed = false;

    DDRB |= _BV(PB5);
    PORTD |= _BV(PD2);

    // @@begin(tick)
    TCCR0A = _BV(WGM01);
    TCCR0B = _BV(CS01) | _BV(CS00);
    OCR0A = 249;  // 1 ms @@callout(period)
    TIMSK0 = _BV(OCIE0A);
    // @@end(tick)
    sei();

    for (;;) {
        bool is_pressed = stable_ms == DEBOUNCE_MS;
        // @@begin(toggle)
        if (is_pressed && !was_pressed) {
            // @@callout(pin-trick)
            PINB = _BV(PB5);
        }
        // @@end(toggle)
        was_pressed = is_pressed;
    }
}
