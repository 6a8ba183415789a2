import ./mistakes { Mistake }
import ./pictures { check }
import ./sources

test "a function's whole header is shown, with the loops around the region" {
  check(:c, `
    . #include <avr/io.h>
    . void other(void) { puts("}"); }
    . // It blinks. {
    + static void
    + blink(int pin,
    +       int times)
    + {
    .   int state = '{';
    +   for (int i = 0;
    +        i < times; i++) {
    .     if (state) {
    .       off();
    .     }
    >     toggle();
    +   }
    .   done();
    + }
    . int after;
    `)
}

test "a branch is shown with the other branches' conditions" {
  check(:c, `
    + ISR(TIMER0_OVF_vect) {
    .   count++;
    +   if (a) one();
    +   else if (b) {
    .     two();
    +   }
    +   else
    +   {
    +     do {
    >       three();
    +     }
    +     while (busy);
    .     while (more) four();
    +   }
    + }
    `)
}

test "a case is shown with its labels, and a statement with the if that has no braces" {
  check(:c, `
    + switch (state) {
    . case IDLE:
    .   break;
    + case RISING:
    + case FALLING:
    .   count = up ? 1 : 0;
    +   if (ready)
    >     start();
    . default:
    .   stop();
    + }
    `)
}

test "every loop and condition around a statement is shown whole, though none has braces" {
  check(:c, `
    . setup();
    + for (;;)
    +   if (ready)
    >     go();
    . between();
    + while (a &&
    +        b &&
    +        c)
    .   // Nothing else.
    +   log("%d %d",
    .       one,
    >       two,
    +       three);
    `)
}

test "a branch with no braces is shown with the other branches' whole conditions" {
  check(:c, `
    + if (a &&
    +     b)
    +   one();
    + else
    +   if (c ||
    +       d)
    +     p = (struct point) { 1, 2 };
    +   else
    >     three();
    . after();
    `)
}

test "a do keeps its while, wherever it begins" {
  check(:c, `
    + if (a)
    +   do {
    >     one();
    +   }
    +   while (b &&
    +          c &&
    +          d);
    . while (e) two();
    + do
    +   do
    +     if (f) three();
    +     else
    >       four();
    +   while (g);
    + while (h);
    . while (i) five();
    `)
}

test "a macro may be a loop with no braces" {
  check(:c, `
    + FOR_EACH(port, ports)
    +   FOR_EACH(pin,
    +            port->pins)
    >     reset(pin);
    `)
}

test "a constructor keeps its header past braces in it" {
  check(:cpp, `
    + class Led : public hal::Pin {
    .   int pin;
    + public:
    +   Led(int pin, Mode mode = {})
    +     : pin{pin},
    +       mode{mode}
    +   {
    .     reset();
    >     begin();
    +   }
    . private:
    .   Mode mode;
    + };
    `)
}

test "a lambda is shown with the call that it's in" {
  check(:cpp, `
    + server.on("/",
    +   [](Request *request) {
    .     log();
    >     reply();
    +   }, [] {
    .     fail();
    +   });
    . server.begin();
    `)
}

test "an item of a table is shown without its neighbors" {
  check(:c, `
    + const struct pin pins[] = {
    .   { 1, 2 },
    .   NO_PIN,
    +   {
    .     .port = B,
    >     .bit = 5,
    +   },
    .   { 3, 4 }
    + };
    + enum state {
    .   IDLE,
    >   RISING,
    .   FALLING
    + };
    `)
}

test "an old-style function has its header too" {
  check(:c, `
    . int other(void);
    + int add(a, b)
    +   int a;
    +   int b;
    + {
    >   return a + b;
    + }
    `)
}

test "a macro is a block, and its braces aren't followed" {
  check(:c, `
    . #define FOREVER for (;;) {
    + #define PULSE() do { \
    .   high(); \
    >   low(); \
    + } while (0)
    . int after;
    `)
}

test "a string or a comment of several lines keeps its two ends" {
  check(:cpp, `
    + /* Wiring
    .    GND
    >    LED
    +  */
    . int after;
    `)
}

test "braces that don't match are refused" {
  expect sources.parse(:c, "a;\n}") fails Mistake { line: 1, .. }
  expect sources.parse(:c, "a;\nvoid f() \{\nif (a) \{}") fails Mistake { line: 1, .. }
}

test "code under #if is shown with its conditions" {
  check(:c, `
    + void setup(void) {
    + #if defined(UNO) && \
    +     F_CPU > 8000000
    .   fast();
    + #else
    >   slow();
    + #endif
    . #ifdef DEBUG
    .   trace();
    . #endif
    + }
    `)
}

test "each branch may have its own header, with or without the brace" {
  check(:c, `
    . #ifdef AVR
    + ISR(TIMER0_OVF_vect) {
    . #else
    + void SysTick_Handler(void) {
    . #endif
    >   ticks++;
    + }
    . #ifdef AVR
    + int main(void)
    . #else
    + void app_main(void)
    . #endif
    + {
    >   run();
    + }
    `)
}

test "any branch may have a condition for the statement after the #endif" {
  check(:c, `
    . #ifdef AVR
    + if (a)
    . #else
    + if (b &&
    +     c)
    . #endif
    >   one();
    . #ifdef AVR
    . wait();
    . #else
    + if (d)
    . #endif
    >   two();
    `)
}

test "a brace may be opened under one #if and closed under another" {
  check(:c, `
    + void poll(void) {
    . #ifndef REPEAT
    .   once();
    . #else
    +   for (;;) {
    . #endif
    >     sample();
    . #ifdef REPEAT
    +   }
    . #endif
    + }
    . int after;
    `)
}

test "disabled code has blocks too, but can't upset the code around it" {
  check(:c, `
    + #if 0
    + } this isn't C, and with no semicolon it's read as the start of the header
    + void wrong_way(void) {
    >   delay(1000);
    + }
    . void unfinished(void) {
    + #endif
    + void loop(void) {
    . #if 0
    . }
    . #endif
    >   tick();
    + }
    `)
}

test "an #if and its #endif have to match" {
  expect sources.parse(:c, "a;\n#ifdef A\n") fails Mistake { line: 1, .. }
  expect sources.parse(:c, "a;\n#else\n") fails Mistake {
    line: 1,
    message: "this #else has no #if",
  }
}

test "a label isn't shown with the line above it" {
  check(:cpp, `
    + switch (key) {
    + case 'q':
    >   quit(); break;
    . case 'h': case '?':
    .   help();
    + }
    > int count;
    . class Led { public: int pin; };
    `)
}

test "a label is shown with a statement that's beside the closing brace" {
  check(:c, `
    + switch (key) {
    + case 'q':
    .   save();
    >   quit(); }
    `)
}

test "a branch of an #if is shown with its own label" {
  check(:c, `
    + switch (event) {
    . case IDLE:
    .   break;
    + #ifdef USB
    . case USB_DATA:
    .   read_usb();
    + #else
    + case UART_DATA:
    .   wait();
    >   read_uart();
    + #endif
    + }
    `)
}

test "a label may follow a goto's label, or a macro with no semicolon" {
  check(:cpp, `
    + switch (state) {
    . case IDLE:
    .   break;
    . broken:
    + default:
    .   log();
    >   reset();
    + }
    + class Led {
    . public:
    .   NO_COPY(Led)
    + private:
    .   int port;
    >   int pin;
    + };
    `)
}

test "a statement keeps its condition past a value in braces" {
  check(:cpp, `
    + if (is_fast)
    +   wait = Millis{5}.count();
    + else
    >   wait = 0;
    + for (;;)
    +   at = Point{1, 2} +
    >     offset;
    . after();
    `)
}

test "a declaration goes on past braces that aren't its end" {
  check(:cpp, `
    + typedef struct {
    >   int port;
    + }
    + pin_t;
    + template <class T>
    + void reset(T pin) requires requires { pin.low(); }
    + {
    >   pin.low();
    + }
    `)
}

test "a constructor that expands a pack ends at its brace" {
  check(:cpp, `
    . Bus(Pins... pins) : Pins(pins)... {
    .   begin();
    . }
    + void write() {
    >   send();
    + }
    `)
}

const braced_values: List<Text> = [
  "T\{1}",
  "T<int>\{}",
  "(struct t) \{ .a = \{1}, .b = 2 }",
  "[]() \{ return 1; }",
]

const operators: List<Text> =
  "+ - * / % & | ^ << >> < > == != && || . -> , ?a: (a)+ [0]+".words().map(word => copy word)

test "whatever follows a value in braces is in the same statement" {
  start = each("x =", "x +=", "return", "out <<", "x = a ? T\{} :")
  for value in braced_values {
    for operator in operators {
      statement = "+   {start} {value} {operator}"
      check(:cpp, "+ for (;;)\n{statement}\n>     b;\n. after();")
      check(:cpp, "+ if (a)\n{statement} b;\n+ else\n>   c();\n. after();")
    }
  }
}

test "whatever follows a body in braces is a new statement" {
  header =
    each("", "if (a < b)", "if (a) x = 1; else", "for (i = 0;;)", "LOCKED(a)", "try \{} catch (E)")
  next = each("f()", "*p = 1", "++i", "--i", "(void) a", "::f()", "[[maybe_unused]] int a", "\{}")
  check(:cpp, ". {header} \{\n.   a = 1;\n. }\n> {next};")
}

test "whatever follows a function is a new declaration" {
  header = each(
    "void f() const",
    "T &operator=(T t)",
    "bool operator<(T t)",
    "template <class T = int> void f()",
    "template <class T> requires requires(T t) \{ t.a; } void f()",
    "void f() requires A<T> && requires \{ a; }",
    "void f() requires A<T>",
    "void f() const & requires A<T>",
    "void f() && requires (A<T>)",
    "T() : a\{1}, b(2)",
    "T() : B\{b}...",
    "T() : B(b)...",
  )
  next = each("void g()", "~T()", "::T g()", "[[nodiscard]] int g()")
  check(:cpp, "+ {header}\n+ \{\n>   a();\n+ }\n. {next} \{\n.   b();\n. }")
  check(:cpp, ". {header}\n. \{\n.   a();\n. }\n+ {next} \{\n>   b();\n+ }")
}

test "an else after the #endif is shown with the if of each branch" {
  check(:c, `
    . #ifdef ACTIVE_LOW
    + if (!pin) {
    .   press();
    + }
    . #else
    + if (pin) {
    .   press();
    + }
    . #endif
    + else {
    >   release();
    + }
    `)
}

test "wherever an #endif splits a statement, the rest is shown with every branch's start" {
  (start, rest) = each(
    ("if (a)", "f();"),
    ("if (a) \{", "f(); }"),
    ("if (a) f();", "else g();"),
    ("if (a) \{ f(); }", "else if (b) g();"),
    ("if (a) f(); else", "g();"),
    ("for (;;) if (a) f();", "else g();"),
    ("do f();", "while (a);"),
    ("do \{ f(); }", "while (a);"),
    ("void f()", "\{ g(); }"),
  )
  branch = "+ {start}"
  first = each(branch, ". #if C\n{branch}\n. #else\n{branch}\n. #endif")
  others =
    each("", ". #elif B\n{branch}\n", ". #elif B\n. #if C\n{branch}\n. #else\n{branch}\n. #endif\n")
  check(:cpp, ". #if A\n{first}\n{others}. #else\n{branch}\n. #endif\n> {rest}\n. after();")
}

test "branches that an #endif doesn't split are kept apart" {
  check(:c, `
    + #if A
    > if (a) f();
    + #else
    . if (b) g();
    + #endif
    > h();
    `)
}

test "a header that begins a long comment is shown with its end" {
  check(:c, `
    + void start(void) { /* Runs once,
    .                       before the loop,
    +                       at reset. */
    .   setup();
    >   enable();
    + }
    `)
}

test "an #if with no #else leaves the label above it in force too, and is shown with its own" {
  check(:cpp, `
    + class Led {
    . public:
    .   void on();
    + private:
    .   int port;
    + #ifdef UNIT_TEST
    + public:
    + #endif
    >   int pin;
    + };
    `)
}

test "a label's #if is shown with all of its branches' lines" {
  check(:c, `
    + switch (s) {
    + case 1:
    .   save();
    + #ifdef LEGACY
    + case 2:
    + #else
    .   warn();
    + #endif
    >   reboot();
    + }
    `)
}

test "a header whose body is in an #if with no #else may govern what follows, but not a label" {
  check(:c, `
    + switch (s) {
    + case 1:
    +   if (a)
    . #ifdef A
    +     f();
    . #endif
    >   g();
    . case 2:
    .   if (b)
    . #ifdef A
    .     f();
    . #endif
    + case 3:
    .   g();
    >   h();
    + }
    `)
}

test "a case after the #endif has the body of a label above it, and not of an earlier one" {
  check(:c, `
    + switch (error) {
    . case EINTR:
    .   break;
    + #ifdef EWOULDBLOCK
    + case EWOULDBLOCK:
    + #endif
    + case EAGAIN:
    >   retry();
    + }
    `)
}

test "a member is shown with the label of every build, through nested #ifs" {
  check(:cpp, `
    + class Led {
    + protected:
    .   int a;
    + #if A
    .   int b;
    + #if B
    + public:
    + #endif
    + #elif C
    + private:
    .   int c;
    + #endif
    .   int d;
    >   int pin;
    + };
    `)
}
