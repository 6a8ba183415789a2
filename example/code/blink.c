#include "board.h"
#define PAUSE_MS 500

int main(void)
{
    led_init();
    for (;;) {
        // @@begin(blink)
        led_toggle();  // @@callout(toggle)
        delay_ms(PAUSE_MS);
        // @@end(blink)
    }
}
