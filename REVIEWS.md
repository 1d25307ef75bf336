# Reviews

## 2027-01-08, at 331c6a5

I found three bugs, all in what a phone shows when a play opens. I found no wrong word, score or
star, no lost data and no panic.

### What I tried

All of it was on the built site in Chromium, with emulated phones. I didn't listen to the sound.

- Plays 1 to 30 and three with apostrophes, beside a separate model of the rules. Red ink,
  forecasts, rivals, ad libs, hints, and stars with and without slips all agreed.
- 198 scripts: rhymes, greetings, and random ones of up to 60 words. All 136 that were staged earned
  three stars by their hints. An exhaustive search found no division for 60 of the others. One more
  had nothing to mix up, and one had a word of 13 letters.
- Odd text in the title and the script, such as other apostrophes, emoji, accents and markup, and a
  paste of 100,000 words, which took under two seconds.
- Two tabs on one play, staging a play twice, deleting it and getting it back by its link, damaged
  links and saves, and storage that's full or forbidden.
- Keys behind dialogs, a double click on Delete, dragging by touch, overlapping fingers, and about
  twenty sizes of phone screen.

### Bugs, worst first

README.md says: "On a phone, either way up, a play opens with the puppets and their bubble, the
script's first line, the board, the keys and all the letters in sight." That's the right answer in
each of these.

1. **A small phone held sideways shows only the stage.** Open the page at 568×320, with no save.
   The stage fills the screen and runs off its foot. The script, the board, the keys and all 26
   letters are out of sight, the letters by about 600 pixels. Plays 1 to 8 all do this, and do so
   at 608×360 too. At 609×360 they fit.
2. **A first line of 51 characters loses its last word.** At 375×600, stage "For Maya" with the
   script `How much wood would a woodchuck chuck, Grandmother?` The line seems to end at CHUCK, and
   GRANDMOTHER is wholly hidden below the edge of the book. README.md excuses only a line of "more
   than about 70 characters". At 375×553,
   `Happy birthday to the best grandmother in the whole wide world!` (63) loses its last row too.
3. **Held sideways, a full tray runs off the screen.** At 640×360, stage "For Maya" with the script
   `Thank you`. King has ten letters, and only the top edges of S and T show. Made-up play 41 loses
   Q and R in the same way. At 667×331, `Merry Christmas` loses Y, and `Anniversary celebration`
   loses O, R and Y.

### For the owner to decide

README.md names each of these gaps. I left out those that you've already settled.

- **Should IT’S, LET’S and KING’S be allowed?** `It's your birthday!`, `Let's have cake.`,
  `I'll see you soon.` and `We're so proud of you` are all refused. So is Humpty Dumpty, for "the
  king's horses", and so is the possessive of any of about 100 listed words whose plural is listed
  too. The form lists IT’S as a guest and shows no fault until "Stage it" is pressed. Your ticket
  says that such a word "plays like any other", but also that the troupe's rules stand, and both
  can't hold. This is README.md's open question, and the gap that people will meet most.
- **Should ' and ’ be the same in a title?** I won three stars in "Dad's Day", and staged the same
  script as "Dad’s Day", as a phone would type it. The Playbill then had two plays that look alike,
  and the one that opened had no stars.
- **Should a link or a save hold its opening?** Neither does, so a later change to the word list
  could give an old link another opening and par, or refuse it. I couldn't try that without changing
  the program.
