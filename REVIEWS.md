# Reviews

## 2027-01-08, at 331c6a5

I found three bugs, all in what a phone shows when a play opens. I found no wrong word, score or
star, no lost data and no panic.

### What I tried

All of it was on the built site in Chromium, with emulated phones. I didn't listen to the sound.

- Plays 1 to 30 and three with apostrophes, beside a separate model of the rules. Red ink,
  forecasts, rivals, ad libs, hints, and stars with and without slips all agreed.
- 198 scripts: rhymes, greetings, and random ones of up to 60 words. All 136 that were staged earned
  three stars by their hints. An exhaustive search found no division for 60 of the others. One more
  had nothing to mix up, and one had a word of 13 letters.
- Odd text in the title and the script, such as other apostrophes, emoji, accents and markup, and a
  paste of 100,000 words, which took under two seconds.
- Two tabs on one play, staging a play twice, deleting it and getting it back by its link, damaged
  links and saves, and storage that's full or forbidden.
- Keys behind dialogs, a double click on Delete, dragging by touch, overlapping fingers, and about
  twenty sizes of phone screen.

### Bugs, worst first

README.md says: "On a phone, either way up, a play opens with the puppets and their bubble, the
script's first line, the board, the keys and all the letters in sight." That's the right answer in
each of these.

1. **A small phone held sideways shows only the stage.** Open the page at 568×320, with no save.
   The stage fills the screen and runs off its foot. The script, the board, the keys and all 26
   letters are out of sight, the letters by about 600 pixels. Plays 1 to 8 all do this, and do so
   at 608×360 too. At 609×360 they fit.
2. **A first line of 51 characters loses its last word.** At 375×600, stage "For Maya" with the
   script `How much wood would a woodchuck chuck, Grandmother?` The line seems to end at CHUCK, and
   GRANDMOTHER is wholly hidden below the edge of the book. README.md excuses only a line of "more
   than about 70 characters". At 375×553,
   `Happy birthday to the best grandmother in the whole wide world!` (63) loses its last row too.
3. **Held sideways, a full tray runs off the screen.** At 640×360, stage "For Maya" with the script
   `Thank you`. King has ten letters, and only the top edges of S and T show. Made-up play 41 loses
   Q and R in the same way. At 667×331, `Merry Christmas` loses Y, and `Anniversary celebration`
   loses O, R and Y.

### For the owner to decide

README.md names each of these gaps. I left out those that you've already settled.

- **Should IT’S, LET’S and KING’S be allowed?** `It's your birthday!`, `Let's have cake.`,
  `I'll see you soon.` and `We're so proud of you` are all refused. So is Humpty Dumpty, for "the
  king's horses", and so is the possessive of any of about 100 listed words whose plural is listed
  too. The form lists IT’S as a guest and shows no fault until "Stage it" is pressed. Your ticket
  says that such a word "plays like any other", but also that the troupe's rules stand, and both
  can't hold. This is README.md's open question, and the gap that people will meet most.
- **Should ' and ’ be the same in a title?** I won three stars in "Dad's Day", and staged the same
  script as "Dad’s Day", as a phone would type it. The Playbill then had two plays that look alike,
  and the one that opened had no stars.
- **Should a link or a save hold its opening?** Neither does, so a later change to the word list
  could give an old link another opening and par, or refuse it. I couldn't try that without changing
  the program.

## 2027-01-08, at 1099df1

I found three bugs, each a tap that the page drops without a word. I found no wrong word, score or
star for the taps that it took, and no panic. No layout code has changed since the review above, so
I didn't try its three bugs again.

### What I tried

All of it was on the built site in Chromium, with animation on and a real clock. Touch was emulated,
and I didn't listen to the sound.

- Quick, slow and overlapping presses on the stage's puppets, the keys and "Say it". Dragging with a
  pen and the right button, and Escape or a link in the middle of a drag.
- The build from before apostrophes (1438243) beside this one, on 150 random scripts with quotes
  round their words. The 138 that it staged kept their words, par and moved letters, and were each
  listed once. Both builds refused the other 12.
- Made-up plays 8 to 400. All differ, each has a wrong word and par from two to four, and none took
  much over 0.1 seconds to open.
- Back and Forward, a page brought back after another tab changed the draft and the letters, and a
  link that arrives over the form or over "Delete?". Double clicks on Rewrite, "Delete it", "Write a
  play", "Curtain up" and "Next play".
- The form's caret, Ctrl+Z and composed input. Keys after the focused button is disabled. Dark mode
  and forced colors. A long story's news on eight screens, and an ad lib of 300 words.

### Bugs, worst first

1. **A second click on a puppet's head is lost, so a double letter spoils the performance.** Open
   play 1 at 1280×800, type `f2h4`, and press "Curtain up". Tap the script out, and for the SS of
   KISS click the jewel in King's crown twice, 0.15 seconds apart, without moving the mouse.
   - That's two taps, so it should say KISS and earn three stars. It does with reduced motion, or
     when the clicks are on King's number.
   - Only one S is tapped. The M of ME then ends the word, the troupe says MIST, and every later word
     is a tap out of step. The review gives no stars: "The troupe got 5 of 13 words right. A finger
     slipped in 8 words."
   - The same happens on Frog's eyes, Mouse's ears, and the foreheads of Mouse, Fox and Owl, where
     clicks 0.22 seconds apart still count as one. By touch it happened only some of the time.
2. **A finger that overlaps another does nothing on "Say it", or in a rehearsal.** README.md says:
   "On a touch screen, fingers may overlap. Each taps once, in the order that they landed." In play 1
   at 390×750, ad lib 1, 3, 1, and land on "Say it" 30 milliseconds before the last finger lifts.
   - It should say THE, as it does when the fingers don't overlap.
   - The word isn't ended, so the next word's taps join it: a 2 makes 1312, and the bubble has "mmf?".
   - In a rehearsal, touching F and then Fox's key with the same overlap should give Fox the F. Both
     touches are ignored.
3. **A click on a puppet doesn't always stop "Tap it for me".** In play 1 at 1280×800, press "Curtain
   up" and "Tap it for me". About 0.3 seconds later, click Mouse's number on the stage, so that the
   button is down as the troupe taps the E of THE.
   - The troupe should stop, as it does for the same click on Mouse's key, and as the test "the
     troupe stops tapping when the player steps in" has it.
   - It plays on to the review. Of 20 clicks at assorted moments, each held for 0.1 seconds, 3 were
     ignored. None was on the key, or by touch.

### For the owner to decide

README.md names each of these gaps, and the review above doesn't list them.

- **Should Rewrite ask before it replaces the only saved copy of a play?** With storage full, I
  staged "For Maya". The page said to keep its link, and kept the draft. Rewrite on another play then
  replaced that draft without asking, since it was "one of your plays already". After a reload, "For
  Maya" was gone.
- **Should ' and ’ be the same before or after a word?** I moved a letter in `'Tis the dogs' dinner.`
  and then opened `’Tis the dogs’ dinner.` with the same title. It started afresh, and the Playbill
  listed both. The review above asks the same about titles.
- **Should a dash or an & between words be allowed?** `Happy birthday - love, Mom & Dad` is refused
  for "-" and "&", and `Thank you—so much` and `Wait...what?` are refused too. That's your rule for a
  word, and the form names each one, but people write cards that way, as they do with DON’T.
