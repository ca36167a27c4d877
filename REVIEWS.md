# Reviews

## 2027-01-07, of 0a5c20d

Two bugs, both in how a shift ends. None in the advice, the levels or the totals.

### What I tried
- 1,500 random plants against a model written for this review. The 460 with a body that can't fit were
  refused. On the rest, 225,000 piped lines gave the right advice, levels, totals, mistakes and exit
  codes. They had exact fits, losses of 1 mL too many, and names such as `lost`, `lost-x`, `200` and `-`.
- Odd amounts, byte order marks, Windows line ends, a line of 300 MB, and the console piped into itself.
- Plant files that were cut short, doubled, linked, endless, a pipe, a folder, or in UTF-16.
- At real terminals: Tab, Up, pastes, typing ahead, a tiny window, Ctrl-Z, a hang-up while suspended,
  held Ctrl-C and Ctrl-D, redirected output, a slow screen and a full disk.

### Bugs
Both use the largest plant that's allowed, whose `help` is about 400 KB:

    python3 - > full.txt <<'END'
    colors = [f"{a}{n}".ljust(20, "c") for a in "abcdef" for n in range(10)]
    models = [f"{a}{n}".ljust(20, "m") for a in "xyz" for n in range(10)]
    print("canister 8000 7000 2500\npurge 300 200 100")
    for c in colors: print("color", c)
    for m in models: print("model", m, "1000 900 300")
    for c in colors:
        for m in models: print("needs", c, m, "900 800 7")
        for to in colors: print("change", c, to, "100 100 0")
    END

Run `tmp/main --plant full.txt > shift.log` with `TERM=xterm`, on a pseudo-terminal that's read at about
100 KB a second, like a slow remote link. Accept `a0 x0`, and type `help`, which scrolls for four seconds.
In a local tmux it was over too soon for either bug to show.

**1. A signal loses the summary while the screen is behind.**
- Input: press Ctrl-C one second into the help, and again half a second later.
- Right answer: the summary isn't lost. If the shift ends, shift.log has it, with 1 body. NOTES.md
  promises it at SIGINT, SIGTERM and SIGHUP, and it's the shift's only record.
- What happened: the console died of SIGINT, with no summary on the screen, and shift.log was empty.
- A single Ctrl-C does the same at 11 KB a second, as on a serial line, with or without `> shift.log`.
- So does SIGTERM with the built-in figures. With `TERM=dumb` and `> shift.log`, accept `red van`, pause
  the screen with Ctrl-S, type `red van`, and send the signal. shift.log stays empty.

**2. In the line editor, a Ctrl-C between two prompts ends the shift without asking.**
- Input: press Ctrl-C just once, one second into the help.
- Right answer: `body>` again, with the shift as it was. In README.md, Ctrl-C only drops a body or says
  no. NOTES.md has it end the shift only at a terminal that can't edit lines, and the owner called the
  same loss by a stray Ctrl-D a fault.
- What happened: the summary was written and the console died of SIGINT. The open block and the
  canister's levels were gone, and a shift can't be resumed.
- It also happens on a fast screen, if Ctrl-C comes within about 5 ms of an answer. With 60 colors and
  30 models, two presses 1 to 5 ms apart at a waiting body ended the shift 15 times in 15. With the
  built-in figures, they had to be under 1 ms apart. Holding the key down didn't do it.

### For the owner to decide
Each of these was tried. They look deliberate, or are named in README.md or NOTES.md, but could hurt.
1. After a loss that's refused as too large, the advice still goes by the old levels. Accept
   `red sedan` and type `lost 6701 0 0`, a leak guessed 1 mL too high. For `red van` the advice is then
   to extend, "as there is enough paint". This is the open question in NOTES.md.
2. A mistyped loss that fits can't be taken back, and stays in the shift's totals.
3. With `| tee shift.log`, a Ctrl-C that ends the shift kills tee too, so the summary is neither on the
   screen nor in the file. At `TERM=dumb` that's any Ctrl-C. README.md only warns of a closed terminal.
4. With `> shift.log` on a full disk, `end` says that it couldn't write, and exits with 101. The summary
   isn't shown on the screen instead, so it's lost.
5. At `TERM=dumb`, Ctrl-\ (SIGQUIT) ends the shift with no summary.
6. With the output sent to another terminal, the operator's own shows only the prompts, and Enter
   paints the body on advice that they didn't see there.
7. Input that's cut short inside its last number is taken without warning. A pipe that ends with
   `lost 200 0 5`, for `50`, exits with 0. A plant file that ends with `needs red van 1900 1300 4`, for
   `450`, is accepted, and the hardener's level then reads high.
