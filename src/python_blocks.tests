import ./pictures { check }
import ./python_tokens

test "a method is shown with its class, its decorators and its whole header" {
  check(:python, `
    . import time
    + class Led:
    .     def on(self): pass
    +     @micropython.native
    .     # This has to be fast.
    +     async def blink(self,
    +             times: int,
    + ):  # forever
    .         """Blinks.
    . def not_code():
    .         """
    . # A comment at the margin doesn't end the method.
    +         while True:
    .             if times:
    .                 self.on()
    >             self.off()
    .     def off(self):
    .         pass
    `)
}

test "a branch is shown with the other branches' headers" {
  check(:python, `
    + try:
    .     if early:
    .         stop()
    +     if a: one()
    +     elif b:
    >         two()
    +     else:
    .         three()
    + except OSError:
    .     pass
    . done()
    `)
}

test "a long condition is shown whole when its statement follows on the same line" {
  check(:python, `
    + if (a and
    +     b and
    +     c): one()
    + elif (d or
    +       e or
    >       f): two()
    . while (g and
    .        h): three()
    `)
}

test "a comment at the end of a function is in it if it's indented" {
  check(:python, `
    + def exercise():
    .     setup()
    >     # Your code goes here.
    . def other():
    .     pass
    > # The end.
    `)
}

test "a long statement is shown by its two ends" {
  check(:python, `
    + NOTES = {
    .     "a": 440,
    >     "b": 494,
    .     "c": 523,
    + }
    . after = 1
    `)
}

test "brackets that don't match are refused" {
  code = each("a\nf(\nb", "a\n]")
  expect find(code, python_tokens.scan(code)) fails Mistake { line: 1, .. }
}

test "a tab is deeper than four spaces, as it is in MicroPython" {
  check(:python, "+ class Led:\n+     def on(self):\n. \tsetup()\n> \tself.pin.high()")
}

test "every kind of long header is shown whole when its statement is on its last line" {
  (above, opening, closing) = each(
    ("", "if (", ")"),
    ("", "while (", ")"),
    ("", "for a in (", ")"),
    ("", "async with (", ")"),
    ("", "def f(", ")"),
    ("", "class A(", ")"),
    ("+ if a: pass\n", "elif (", ")"),
    ("+ try: pass\n", "except (", ")"),
    ("+ match a:\n", "  case (", ") if b"),
  )
  check(:python, "{above}+ {opening}A,\n+     B,\n>     C{closing}: f()")
}

test "a long statement is shown by its ends, even if it begins like a header" {
  check(:python, "+ case = \{\n.     1: 2,\n>     3: 4,\n+ }")
}
