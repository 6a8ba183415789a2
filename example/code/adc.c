int adc_read(void)
{
    // @@solution(convert)
    adc_start();
    while (adc_is_busy()) {}
    // @@end(convert)
    return adc_result();
}
