# Five Puppets Share the Alphabet

A word puzzle in a toy theater. You have one free hand, so five finger puppets share all 26 letters.
For each run of taps the troupe says the most common word that fits, which may turn the KING into a
FROG.

- **Rehearse.** Red ink shows what would come out wrong, and choosing a word shows its rivals. Drag
  a letter to another puppet, or click the letter and then the puppet, or type it and then 1 to 5.
  While you hold a letter, each puppet shows how many words it would mend and spoil.
- **Perform.** Tap out the script on the puppets or the keys 1 to 5, and read your review.
- **Ad lib.** Tap anything, and end each word with Space.
- **Write a play.** In the Playbill, turn a message or a rhyme into a puzzle, and send its link.

There are seven written plays, and after those the page makes up more. Your letters, stars and
scripts are kept in the browser.

It's written in Stet, whose pages are experimental, and it has been tried only in Chromium.

    stet run --watch     # serves the page, and needs Node 22.15 or later
    stet prove           # proves the claims
    stet test            # runs the tests, some of them in Chromium
    stet test --scripts  # also runs those in test/, which need `chromium` on the PATH
    stet release         # writes the site to site/dist

## The rules, and what's proved

1. **Every letter belongs to exactly one puppet.** It's proved that each letter is in exactly one
   puppet's list, once, and that a move changes the owner of that letter alone.
2. **The troupe says the highest-ranked word with exactly those taps, and shows the rivals.** A
   play's guests, which are its words that the list lacks, rank last. It's proved that whatever is
   tapped in a performance or an ad lib, the troupe says that word, and mumbles only if there's
   none. It goes by the letters as they're dealt, and the guests and spellings of the play that's
   on. The rivals are proved to be all the words with those taps, in order of rank. Reading the list
   from words.txt is only tested.
3. **Each script is made of words that a known division performs perfectly.** That's checked each
   time a script is assembled, and it's proved that no script can skip the check. It's proved that
   tapping out any script with its known division gets every word right. The seven written plays and
   the made-up ones are proved to keep all the words of their text, in order and on their lines.
   `stet prove` fails unless all seven pass the check.

These are proved too:

- **Tapping.** A tap adds to the word that's being tapped. An undo removes the last tap, or between
  words the last word. Neither changes the script or moves a letter. A finished performance can't be
  changed, and an ad lib cuts a run of taps off only when it's longer than every word. Leaving a
  performance or an ad lib discards it.
- **Blame.** A wrong word is a mix-up if its taps were right, and a slip if they weren't. With no
  slips, a performance says just what the rehearsal worked out, and gets the same score.
- **Stars.** Nine words in ten earn one star, all of them two, and all of them within par three. The
  letters moved are those that differ from the opening, and par is that count for the known
  division. In any play, however the letters have been dealt, the hints come to an end, and tapping
  without a slip then earns three stars.
- **Plays.** No play can exist without a wrong word to mend, which is checked as each is made.
  Making one up always ends, and its par is from one to four. That it ends with a play is only
  tested: about one draft in four works, and there are 200 tries.
- **Advice.** The words that a move is said to mend and spoil are just those that it does, and the
  score changes by that much. There's a hint exactly when a word is wrong or the player is over par,
  and it puts one more letter where the known division has it. The advice lists pairs of letters for
  a word and its rival, and the two get different taps exactly when some pair is on two puppets.
  Which letter a hint chooses is only tested.
- **Progress.** Adding a move or a performance to a save changes only the letters that were just
  moved, never lowers that play's stars, and changes no other play. The Playbill lists each written
  play and each saved made-up play once, with its best stars. Removing one of your own plays from a
  save drops its letters and stars, and no other's. Reading and writing the save, and sharing it
  between tabs, are only tested. A damaged save loses every play's letters and stars.

For your own plays, **the proofs don't cover how the form reads what you type.** Tidying the text,
splitting it into words, and accepting each word that it should are only tested. So it isn't proved
that your play has every word that you wrote. Of the words that the form does find, these are
proved:

- **Drafts.** The draft in the form has no fault exactly when it's within every limit and none of
  its words was refused. Its guests are just its words whose letters aren't a listed word, in order
  of first appearance. What the form says about a fault is only tested.
- **Apostrophes.** A word that's accepted has nothing between its letters but single apostrophes. It
  keeps each where it was written, as ’, and the marks before and after it are unchanged. It takes
  one tap for each letter. A listed word keeps its rank, and changes its spelling exactly when the
  script has it with apostrophes. The troupe spells a script's word only as the script does. When
  the form says that a word has the same letters as a higher one, no division can say it. That the
  form names every such word is only tested.
- **Staging.** A draft with a fault is never staged. A staged play has the draft's title, scene,
  words and guests, and par from one to four. A draft gets "nothing to mix up" exactly when it has
  no fault and no division gets it wrong. The search's answer is checked every time. That it finds
  an answer when there is one, and an opening that no single move mends, is only tested.
- **Sending.** A link gives back the title, scene and script that went into it. That your friend
  gets the same opening and par, and that old saves and links open as they did, are only tested.
- **Deleting.** Delete removes a script only after you answer yes. That it's the script you were
  asked about, that Rewrite asks when it should, and that nothing else can lose a script, are only
  tested.

That letters move only in a rehearsal is checked on every move, as the page runs.

Except for deleting, the proofs cover only the rules in site/src/rules, and most say nothing of a
call that panics. Everything else is only tested: which rule a gesture calls, that the page draws
what the rules work out, dragging, touch, the keyboard, what fits a phone, the focus marks, reading
the written plays' divisions, telling of a damaged save, which drafts are the same play, listing
your plays, and refusing a link that's cut short.

site/src/model.tests plays the page beside a plain model that shares no code with it. The scripts in
test/ send other keyboards' keys to the built site, press its puppets while they nod, measure it on
over a hundred screens, check its focus marks pixel by pixel, and time "Stage it". Phones are only
emulated. The tests check which notes and words go to the loudspeaker, but nobody has listened to
it.

## Where the brief was silent

- The list has 2,404 words, ranked by hand as a teller of fairy tales might use them, and not
  counted from a corpus. FROG is just above KING on purpose.
- Five keys leave none for a space, so in a performance a run ends when it's as long as the script's
  word. Wrong taps are spoken as they were tapped, and can be undone until the play ends.
- Without Shift, the top row's first five number keys tap by position, whatever they type. Any other
  press that types 1 to 5 taps by its digit. One press is one tap, or none with Ctrl, Alt or Meta.
- On a phone, either way up, a play opens with the puppets and their bubble, the script's first
  line, the board, the keys and all the letters in sight. The smallest screen for which that holds
  is 568×320, or 320×568 upright. The stage gives way, and a letter is never under 24 pixels.
  Opening a play scrolls back to the top.
- The focus is never marked in red. A page of the book, or its list of rivals, gets a line in the
  margin and not a box.
- A press on a puppet counts wherever the puppet stands or nods, however soon it follows a tap.
- On a touch screen, fingers may overlap on the puppets, the keys, the letters and "Say it". Each
  taps once, in the order that they landed, as it would alone. In a rehearsal, a finger on a letter
  may be about to drag it, so later fingers take their turns when it lifts. A scroll or a pinch taps
  nothing, and the other buttons need a finger by itself.
- Nine words in ten earn one star, and all of them two. Three also needs par: no more letters away
  from where they began than the known division has. Any division that works is accepted.
- Hints go on to par: Hint is disabled exactly when every word is right and the letters moved are
  within par. A hint may spoil a word on the way. The board says when every word is right but the
  player is over par. Hints and "Tap it for me" cost no stars.
- A puppet may hold any number of letters, even none. Letters move only in a rehearsal, and leaving
  a performance or an ad lib discards it. Leaving a rehearsal ends any drag.
- An ad lib isn't kept. Clear, a reload, or a change of mode or play discards it, with no Undo.
- A damaged save isn't rescued: one bad entry starts every play afresh. A page that opens on one
  says so, until that's dismissed. The next save keeps the old text under "progress.unread".
- Tabs share each play's letters. A rehearsal follows another tab's moves, and then has nothing to
  undo. A performance or an ad lib keeps the letters that it began with.
- A made-up play's script isn't saved. It depends on its number and on the word list, so after a
  change to the list, its stars and letters may belong to a different play. Such a change may also
  spoil a written play's known division, which `stet prove` would report.
- If 200 drafts of a made-up play all fail, a written play is put on in its place.

## Your own plays

- **Writing.** Surplus spaces and blank lines are dropped. A title then has 1 to 40 characters, and
  a script 1 to 60 words, in at most 8 lines and 500 characters. A character is a Unicode code
  point, and a line break is one. A word is 1 to 12 of the letters A to Z and any apostrophes, each
  between two letters, with only punctuation before or after. Punctuation is what Unicode calls so,
  which leaves out emoji, `$` and `+`, and a dash that stands alone is refused. The form names each
  broken limit and refused word as you type, and quotes the word as it was written.
- **An apostrophe** in a word may be written ' or ’, and is shown and spoken as ’. It belongs to no
  puppet and is never tapped. It counts as a character, but not as a letter. Before or after a word,
  either mark is punctuation, and stays as written.
- **A listed word with apostrophes put in,** such as IT’S or KING’S, takes the place of that word,
  at the same rank and in that play alone. It isn't a guest. Throughout the play, ad libs included,
  it's shown and spoken with its apostrophes, and the plain spelling never is. It lowers no prop.
- **Words with the same letters,** such as ITS and IT’S, or DAD’S and DADS, have the same taps in
  every division, so the troupe can say only one of them. "Stage it" refuses a script that has two
  such spellings, and names both.
- **The draft** is shared by all tabs, and survives a refusal, closing the form and a reload. It's
  cleared once its play is staged and saved. "Rewrite" asks before it replaces a draft, unless
  that's blank or its play is really saved, so that a reload would list it.
- **Guests** are the words that the list lacks, even without their apostrophes, and a play may have
  six. They rank below the whole list, in order of first appearance, and are words only in their own
  play, ad libs included.
- **Staging** finds a division that performs the script, and an opening that doesn't, with par from
  one to four. It aims for an opening that no single move mends. The play then follows every other
  rule here, except that "Next play" opens the Playbill. A script has "nothing to mix up" only if no
  division gets it wrong.
- **The search's limit** is 10,000 steps, of one letter at most, or fewer if it has first weighed
  ten million clashes, which are pairs of words that could be mixed up. That's over 1,000 steps for
  most scripts of 60 rare words, and it may miss an answer that hardly any division gives. In one
  trial on 210 such scripts it missed one. There are then 100 tries at an opening. The limits count
  work and not time, so every browser gets the same answer. On a desktop, a story of 60 words takes
  about 0.1 seconds, and a script with no answer up to 0.8.
- **An opening isn't saved or sent.** It's worked out from the script's words each time, so a change
  to the searches or the word list would change it, and a test pins one to warn of that. A saved
  script that's now refused stays listed, and choosing it says to rewrite it.
- **On a phone,** the stage also gives way to a long title or first line, and a small phone sets
  such a script smaller. A first line of more than about 70 characters may need scrolling.
- **Keeping.** The same title, scene and script are the same play, ignoring the script's case and
  which apostrophe is inside its words. Staging it again opens it as it was left, and keeps its
  place in "Your plays", which has the newest first. Deleting it removes its letters and stars, and
  every tab that has it on goes to play 1. Swapping an apostrophe in the title, or before or after a
  word, makes another play.
- **Damage.** Each script is saved by itself, apart from all letters and stars. One that can't be
  read isn't listed, and its link or staging it again restores it. A play that can't be saved lasts
  until its tab is reloaded, and the page says to keep its link.
- **A link** holds the title, the scene and the script after its `#`. Opening it stages that play,
  leaves any draft alone, and takes the play out of the address. Anything else after a `#` gets
  "That link doesn’t hold a play", and changes nothing.

## The code

site/src/rules has the rules and their claims, with no vars or views. site/src/state has what the
page remembers and what each gesture does, and site/src/views draws it. The play, its letters and
whatever is being tapped are kept in one `Production`, so that no gesture can put them out of step.

The page uses Stet's look, icons, dialog, tabs, tooltips, shortcuts and extra/undo. From
extra/sortable it takes only `dragging`, and leaves the board: a puppet's letters have no order to
choose, and a letter can also be dropped on a puppet in the SVG. It leaves toasts too, since the
news of a move belongs beside the letters until the next one, and on a phone a toast about a damaged
save would cover the keys or the header. "Your plays" is a list of buttons, like the rest of the
Playbill, and not a table.
