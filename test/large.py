#!/usr/bin/env python3
# Takes a suggestion, pins, dismisses and prints the plain words in a story of about 20,000 words,
# with a roster of 20,000 people.
import fcntl, os, pty, re, select, struct, subprocess, termios

with open("large.csv", "w") as roster:
    roster.write("department,role,site,gender,age,years of service\n")
    roster.write("Finance,accountant,Downtown,woman,42,12\n")
    roster.write("Finance,accountant,Downtown,woman,47,12\n" * 9)
    roster.write("Production,operator,Riverside,man,30,3\n" * 19_990)

tagged = "{A: A woman in Finance, 42, was an accountant for twelve years.} {B: He is an operator.} "
tagged += "{A: {+gender: woman}Mom{/+gender} told a {-A role: manager}manager{/-A role}.} "
tagged += '{A: "We are all aged 41 to 48."} '  # The suggestion has to pass over this.
story = (tagged + "The soup was shipped all the same. " * 12 + "\n\n") * 200
with open("large.txt", "w") as draft:
    draft.write(story)

terminal, child_side = pty.openpty()
fcntl.ioctl(terminal, termios.TIOCSWINSZ, struct.pack("HHHH", 24, 80, 0, 0))
program = subprocess.Popen(
    [os.environ["PROGRAM"], "large.txt", "--roster", "large.csv"],
    stdin=child_side, stdout=child_side, stderr=child_side, start_new_session=True,
    preexec_fn=lambda: fcntl.ioctl(0, termios.TIOCSCTTY, 0),
)


def press(keys, expected):
    os.write(terminal, keys.encode())
    output = b""
    while expected.encode() not in output:
        assert select.select([terminal], [], [], 30)[0], f"it didn't show {expected}: {output}"
        output += os.read(terminal, 1 << 16)


try:
    press("", "1 of 20000 fits")
    press("1", "10 of 20000 fit")
    press("n-", "Which one?")
    press("\x1b[B\r", "dismissed")
    press("+", "Choose a column")
    press("\r\r", "pinned")
    press("sq", "\x1b[?1049l")  # It gives the terminal back.
    assert program.wait(30) == 0
finally:
    program.kill()

broadened = story.replace(", 42,", ", in their forties,")
with open("large.txt") as draft:
    assert draft.read() == broadened.replace(
        "their", "{+department: corporate}{-A gender: any}their{/-A gender}{/+department}", 1
    )

with open("plain.txt", "w") as plain:
    subprocess.run([os.environ["PROGRAM"], "large.txt", "--plain"], stdout=plain, check=True)
with open("plain.txt") as plain:
    assert plain.read() == re.sub(r"\{[-+/][^}]*\}|\{[AB]: |\}", "", broadened)
