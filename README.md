# Five Puppets Share the Alphabet

A word puzzle in a toy theater. You have one free hand, so five finger puppets share all 26 letters.
For each run of taps the troupe says the most common word that fits, which may turn the KING into a
FROG.

- **Rehearse.** Red ink shows what would come out wrong, and choosing a word shows its rivals. Drag
  a letter to another puppet, or click the letter and then the puppet, or type it and then 1 to 5.
  While you hold a letter, each puppet shows how many words it would mend and spoil.
- **Perform.** Tap out the script on the puppets or the keys 1 to 5, and read your review.
- **Ad lib.** Tap anything, and end each word with Space.

There are seven written plays, and after those the page makes up more. Your letters and stars are
kept in the browser.

It's written in Stet, whose pages are experimental, and it has been tried only in Chromium.

    stet run --watch    # serves the page, and needs Node 22.15 or later
    stet prove          # proves the claims
    stet test           # runs the tests, some of them in Chromium
    stet release        # writes the site to site/dist

## The rules, and what's proved

1. **Every letter belongs to exactly one puppet.** It's proved that each letter is in exactly one
   puppet's list, once, and that a move changes the owner of that letter alone.
2. **The troupe says the highest-ranked word with exactly those taps, and shows the rivals.** It's
   proved that the word it says has those taps, that no earlier word in its list does, and that it
   mumbles only if none does. That holds for each word of a performance, whatever is tapped. The
   rivals are proved to be all the words with those taps, in order, starting with the one it says.
3. **Each script is made of words that a known division performs perfectly.** That's checked each
   time a script is assembled, and it's proved that no script can exist without it. That the seven
   written plays pass the check, and that making up a play comes to an end, are only tested.

These are proved too:

- A move changes the number of right words by exactly those it mends, less those it spoils.
- There's a hint whenever a word is wrong, and it puts one more letter where the known division
  has it.
- Recording a play's letters or stars never lowers the stars of any play.

Everything else is only tested, including that the page draws what those rules work out, the
counting of stars and par, dragging, the keyboard, ad libs and saving. The tests check which notes
and words go to the loudspeaker, but nobody has listened to it.

## Where the brief was silent

- The list has 2,404 words, ranked by hand as a teller of fairy tales might use them, and not
  counted from a corpus. FROG is just above KING on purpose.
- Five keys leave none for a space, so in a performance a run ends when it's as long as the script's
  word. Wrong taps are spoken as they were tapped, and can be undone until the play ends.
- Nine words in ten earn one star, and all of them two. Three also needs par: no more letters away
  from where they began than the known division has. Any division that works is accepted.
- Hints and "Tap it for me" cost no stars.
- A puppet may hold any number of letters, even none. Letters move only in a rehearsal, and leaving
  a performance or an ad lib discards it.
- A made-up play depends on its number and on the word list, so changing the list may change those
  plays. It may also spoil a written play's known division, which the tests would report.

## The code

site/src/rules has the rules and their claims, with no vars or views. site/src/state has what the
page remembers and what each gesture does, and site/src/views draws it.

The page uses Stet's look, icons, dialog, tabs, tooltips, shortcuts and extra/undo. From
extra/sortable it takes only `dragging`, and leaves the board: a puppet's letters have no order to
choose, and a letter can also be dropped on a puppet in the SVG. It leaves toasts too, since the
news of a move belongs beside the letters until the next one.
