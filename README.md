# Five Puppets Share the Alphabet

This is a word puzzle in a toy theater. You have one free hand, so five finger puppets share all 26
letters, and you spell a word by tapping the puppets that hold its letters. This troupe of puppets
says the most common word that fits the taps, which may turn the KING into a FROG. Your job is to
move letters between them until a short play comes out right. You can also turn a message or a rhyme
into a puzzle, and send it to a friend.

## Run it

The page is written in Stet, whose pages are experimental, and it has been tried only in Chromium.

    stet run --watch     # serves the page at http://127.0.0.1:8080, and needs Node 22.15 or later
    stet prove           # proves the claims
    stet test            # runs the tests, some of them in Chromium
    stet test --scripts  # also runs those in test/, which need `chromium` on the PATH
    stet release         # writes the site to site/dist

## Win the first play

A way of dealing the letters among the puppets is a **division**, and the one that a play starts
with is its **opening**. On a first visit you get "The King and the Frog", with this opening:

| Key     | 1     | 2     | 3     | 4      | 5     |
|---------|-------|-------|-------|--------|-------|
| Puppet  | Mouse | Fox   | King  | Owl    | Frog  |
| Letters | EFKMT | GIRVZ | HJPSY | ANOUWX | BCDLQ |

KING is tapped 1242. So is FROG, which ranks higher, so FROG is written over KING in red ink. Only 9
of the 13 words are right. Moving two letters is known to be enough, so this play's **par** is 2.

1. Type `f` and then `2`, which gives the F to Fox. FROG is now 2242, and KING and KISS are mended.
2. Type `h` and then `4`, which gives the H to Owl. That mends HOME, and all 13 words are right.
3. Press "Curtain up", and type these digits, without the spaces:

       141 1242 111 4 2242   1233 11 21 3425   141 1242 244 4411

The review says "A triumph! ★★★", because every word was right and you kept to par.

## The rules

### What the troupe says

- Every letter belongs to exactly one puppet. A puppet may hold any number of letters, even none.
- The words that have exactly the same taps are **rivals**. The troupe says the highest-ranked one
  and shows the rest, or mumbles if no word has those taps.
- The built-in list has 2,404 words. They're ranked by hand, as a teller of fairy tales might use
  them, and not counted from a corpus. FROG is just above KING on purpose.
- A play's **guests** are its words that the list lacks, even without their apostrophes. They rank
  below the whole list, in order of first appearance.
- A listed word with apostrophes put in, such as IT’S or KING’S, isn't a guest. It takes the place
  of the listed word, at the same rank, so the plain spelling is never shown or spoken. It doesn't
  make the stagehands lower a prop, as KINGS does.
- Guests and such spellings hold throughout their own play, ad libs included, and in no other.

### Rehearsing, performing and ad-libbing

- **Rehearse** is the only mode in which letters move. Red ink shows what would come out wrong, and
  choosing a word shows its rivals. Drag a letter to another puppet, or click the letter and then
  the puppet, or type it and then 1 to 5. While you hold a letter, each puppet shows how many words
  it would mend and spoil. Leaving a rehearsal ends any drag.
- **Perform** has you tap out the script on the puppets or the keys 1 to 5. Five keys leave none for
  a space, so a word ends when it has as many taps as the script's word. Wrong taps are spoken as
  they were tapped, and can be undone until the play ends. Undo removes the last tap, or between
  words the last word.
- **Ad lib** lets you tap anything, and end each word with Space or "Say it". A run of taps also
  ends once it's longer than every word.
- A change of mode or play, or a reload, discards a performance or an ad lib, with no Undo. Clear
  does the same to an ad lib.

### Stars and hints

- Every script is made of words that one **known division** performs perfectly, and every opening
  gets at least one word wrong. A letter counts as moved while it's away from where the opening has
  it, and par is that count for the known division. Any other division that works is accepted too.
- Nine words in ten earn one star, all of them earn two, and all of them within par earn three. The
  review blames a wrong word on a mix-up if its taps were right, and on a slip if they weren't.
- Each hint puts one more letter where the known division has it, and may spoil a word on the way.
  Hint is disabled exactly when every word is right within par, and the board under the stage says
  when every word is right but you're over par. Hints and "Tap it for me" cost no stars.
- There are seven written plays, and after those the page makes up more, with par from one to four.
  If 200 attempts at one all fail, a written play is put on in its place.

### Writing a play

Choose "Write a play" in the Playbill. What's in that form is the **draft**. The form names each
broken limit and refused word as you type, and quotes the word as it was written.

- Surplus spaces and blank lines are dropped. A title then has 1 to 40 characters. A script has 1 to
  60 words, in at most 8 lines and 500 characters, and may have six guests. A character is a Unicode
  code point, and a line break is one.
- A word is 1 to 12 of the letters A to Z, with only punctuation before or after. Punctuation is
  what Unicode calls so, which leaves out emoji, `$` and `+`. A dash that stands alone is refused.
- A word may have apostrophes, each between two letters. One may be written ' or ’, and is shown and
  spoken as ’. It counts as a character but not as a letter, so it belongs to no puppet and is never
  tapped. Before or after a word, either mark is punctuation, and stays as written.
- "Stage it" looks for a known division and an opening, with par from one to four. It aims for an
  opening that no single move mends. The play then follows every other rule here, except that "Next
  play" opens the Playbill.
- A script is refused if the search finds no division that performs it, or if no division gets it
  wrong, which leaves "nothing to mix up". Two spellings with the same letters, such as ITS and IT’S
  or DAD’S and DADS, have the same taps in every division. So a script with both is refused, and
  both are named.
- The search stops after 10,000 steps, of one letter at most, or once it has weighed ten million
  pairs of words that could be mixed up, which usually allows over 1,000 steps. There are then 100
  tries at an opening. These limits count work and not time, so every browser gets the same answer.
- The search may miss an answer that hardly any division gives, as it did for one in 210 scripts of
  60 rare words. On a desktop, it takes about 0.1 seconds for a story, and up to 0.8 to give up.

### Saves and links

Your letters, stars, scripts and draft are kept in the browser, and all its tabs share them.

- A rehearsal follows another tab's moves, and then has nothing to undo. A performance or an ad lib
  keeps the letters that it began with.
- The draft survives a refusal, closing the form and a reload. It's cleared once its play is staged
  and saved. "Rewrite" asks before it replaces a draft, unless that's blank or its play is really
  saved, so that a reload would list it.
- The same title, scene and script are the same play, ignoring the script's case and which
  apostrophe is inside its words. Swapping any other apostrophe makes another play. Staging a play
  again opens it as it was left, and keeps its place in "Your plays", which has the newest first.
- Delete asks first. It removes the play's script, letters and stars, and every tab that has the
  play on goes to play 1.
- A link holds the title, the scene and the script after its `#`. Opening it stages that play,
  leaves any draft alone, and takes the play out of the address. Anything else after a `#` gets
  "That link doesn’t hold a play", and changes nothing.
- Damaged letters and stars aren't rescued, and one bad entry starts every play afresh. A page that
  opens on such a save says so, until that's dismissed. The next save keeps the old text under
  "progress.unread".
- Each script is saved by itself, apart from all letters and stars. One that can't be read isn't
  listed, and its link or staging it again restores it. A play that can't be saved lasts until its
  tab is reloaded, and the page says to keep its link.
- Your own play's opening is worked out from its words each time, and a made-up play from its
  number. So a change to the searches or the word list may attach old links, letters and stars to a
  different opening or play. A saved script that's now refused stays listed, and choosing it says to
  rewrite it.

### Keys, touch and small screens

- Without Shift, the top row's first five number keys tap by position, whatever they type. Any other
  press that types 1 to 5 taps by its digit. One press is one tap, or none with Ctrl, Alt or Meta.
- The focus is never marked in red. A page of the book, which holds the script, gets a line in the
  margin and not a box, and so does its list of rivals.
- A press on a puppet counts wherever the puppet stands or nods, however soon it follows a tap.
- On a touch screen, fingers may overlap on the puppets, the keys, the letters and "Say it". Each
  taps once, in the order that they landed, as it would alone. In a rehearsal, a finger on a letter
  may be about to drag it, so later fingers take their turns when it lifts. A scroll or a pinch taps
  nothing, and the other buttons need a finger by itself.
- On a phone as small as 568×320, or 320×568 upright, a play opens with the puppets and their
  bubble, the script's first line, the board, the keys and all the letters in sight. Opening a play
  scrolls back to the top, and a letter is never under 24 pixels. The stage gives way to the rest,
  including a long title or first line, and a small phone sets such a script smaller. A first line
  of more than about 70 characters may need scrolling.

## What's proved

Except for deleting, the proofs cover only site/src/rules, and most say nothing of a call that
panics.

- **Letters.** Each has exactly one puppet, and a move changes the owner of that letter alone.
- **Words.** Whatever is tapped, the troupe's word and its rivals follow the rules above, by the
  letters as they're dealt and the guests and spellings of the play that's on.
- **Plays.** Each is checked as it's made, for a known division that works and a wrong word to mend,
  and none can skip those checks. Written and made-up plays keep all their words, in order and on
  their lines. Making one up always ends, within the limits on par. `stet prove` fails if a change
  to the word list spoils a written play.
- **Tapping.** A tap adds to the word being tapped, Undo follows its rule, and neither changes the
  script or a letter. A finished performance can't be changed, an ad lib never cuts a word short,
  and leaving either discards it.
- **Stars.** Stars, par and blame follow the rules. With no slips, a performance says just what the
  rehearsal worked out, for the same score. From any division, the hints come to an end, and tapping
  without a slip then earns three stars.
- **Advice.** Hints follow their rule. A move mends and spoils just the words that it's said to. A
  word and its rival get different taps exactly when one of the advised pairs of letters is split.
- **Saves.** Recording a move or a performance changes only the letters just moved, never lowers the
  stars, and touches no other play. Removing a play drops its letters and stars, and no other's. The
  Playbill lists each written play and each saved made-up play once, with its best stars.
- **Drafts.** Given the words that the form finds, a draft has no fault exactly when it's within
  every limit and no word was refused. Its guests and spellings follow the rules. An accepted word
  keeps its letters, its apostrophes and the marks around it, and has nothing else inside it.
- **Staging.** A draft with a fault is never staged. A staged play has the draft's title, scene,
  words and guests, within the limits on par. A draft gets "nothing to mix up" exactly when that's
  so and it has no fault. If a refusal blames two spellings, no division can say the lower one.
- **Links.** A link gives back the title, scene and script that went into it.
- **Deleting.** Delete removes a script only after you answer yes.

That letters move only in a rehearsal is checked on every move, as the page runs.

## What's only tested

Everything else is only tested, including these jobs.

- Tidying what you type, splitting it into words and accepting each word that it should are only
  tested. **So it isn't proved that your play has every word that you wrote,** or that the form
  names every fault and every pair of spellings rightly.
- Tests check that the search finds an answer and a good opening, that making up a play succeeds, as
  about one attempt in four does, and which letter a hint chooses.
- They check reading the word list and the written plays' divisions, reading and writing saves,
  sharing between tabs, and which drafts are the same play. They also check that Delete removes the
  script that you were asked about, that Rewrite asks, and that nothing else loses a script.
- They check that a link gives a friend the same opening and par, that one that's cut short is
  refused, and that old saves and links open as they did. A few openings are pinned for that.
- They check what each gesture does and what the page draws. site/src/model.tests plays the page
  beside a plain model, and the scripts in test/ try the built site's keys, presses, focus marks,
  speed and layout. Phones are only emulated, and nobody has listened to the sound.

## The code

site/src/rules has the rules and their claims, with no vars or views, and `Troupe.say` in
troupe.stet is the place to start. site/src/state has what the page remembers and what each gesture
does, and site/src/views draws it. The play, its letters and whatever is being tapped are kept in
one `Production`, so that no gesture can put them out of step. site/screens.css names the layouts
and every screen size that the styles depend on.

The page uses Stet's look, icons, dialog, tabs, tooltips, shortcuts and extra/undo. From
extra/sortable it takes only `dragging`, and leaves the board, because a puppet's letters have no
order to choose, and a letter can also be dropped on a puppet in the SVG. It leaves toasts too,
since the news of a move belongs beside the letters until the next one, and on a phone a toast about
a damaged save would cover the keys or the header. "Your plays" is a list of buttons, like the rest
of the Playbill, and not a table.
