# Notes

## Rules that must always hold
README.md's Limits has the known exceptions.

1. I can do everything with my two switches, including saving, undoing and reaching every line on offer. If the program accepts their keys, both of them work.
2. Choices never move while a scan is under way, and I get the one that's highlighted. A line is written exactly as offered.
3. The words that I've used most after the previous word are offered first.
4. One Undo puts back exactly what I had before a choice, even a whole line, and a choice that I undo teaches the predictor nothing.
5. What I've written is never lost, and is never called saved when it isn't. Text that was saved is never wiped out by a save that I didn't choose.
6. A saved note is my text, with a true count of the presses that prediction saved.
7. An offer never splits the number that I'm writing.
8. When I open Lines…, a line is only offered with the numbers that it has now in the latest earlier note that has it.
9. If I leave it running overnight, I find today's note in the morning, unless turning would break rule 2 or 5. By itself it only ever turns to today, and only from an earlier day.
10. A failed save that's tried again never changes whose version ends up in the note's file. If I have unsaved changes, that's mine, even when theirs came between the tries.

## Other rules
### Words
- A word is letters with their accents, and digits and other numbers such as ½. An apostrophe or a hyphen inside it belongs to it, and so does . , : or / between digits, so 2.5 and 8:30 are one word each.
- A number is the digits 0 to 9, with any single . , : / - between two of them. The offers that carry one on are ranked after the word before it.
- A sentence ends at . ? ! or the end of a line, unless a number is still being written. Word pairs don't cross that end, and at the start of a sentence, words are ranked by how often they've started one.
- The first letter of a sentence is a capital. Capital, or Small, flips the case of the next letter only, and any other edit or move cancels it. A letter with no space since the last stop stays small, as in a.m.
- The open note's finished words teach the predictor at once, including those of a chosen line. A day that was left unsaved teaches it from its draft, in place of its file. A file whose name begins with a dot teaches nothing.
- Case makes no difference to a count, and a word is offered as it's most often spelled. The capital that starts a sentence isn't counted as spelling, so a name that's only been seen there is offered small.
- A predicted word comes with a space. Closing punctuation, an apostrophe or a new line takes the place of that space, and so does / or - if there's a digit just before it. Nothing takes the place of a space inside a chosen line.

### Lines
- An empty or unreadable note is one of the 30, and one that can't be read is named. If the folder can't be read, it says so and offers no lines. Blank lines, the count and spaces at a line's ends are ignored.
- Each version is offered once, exactly as its note has it. In deciding whether the open note has had its share, the line that the cursor is on counts too. "give 5 ml" is another version of "Give 5 ml", so it counts only toward the versions in all.
- Only lines that begin with what's before the cursor on its line are offered, ignoring case and any spaces that start it. With more than spaces both before and after the cursor on its line, none is. A chosen line replaces what's before the cursor, and the cursor follows its line end.
- Lines are ranked by how often, in those notes, they came straight after the line above the cursor, skipping blank lines, or began a note if there's none above. Ties go to the line that's used more in those notes, then to the one last used in the later note, and then to the version that comes first in that note. In these counts, all versions are one line, including for the line above.
- After the last lines, More lines shows the first five again. So does any other choice, or opening the page.
- A wide line that's shown above the board may take all the room but a notice's and one line of the note, and ends in "…" there too if that isn't enough.

### The count
- The count is the last line of the note's file, and spaces and tabs after its number make no difference.
- A prediction, of a word or a line, saves two presses for each character that it adds, less the two that chose it. One that didn't help counts as nothing, so the count is never negative. Presses for Capital, Numbers, Lines, More lines or corrections aren't counted.
- Erasing a predicted character takes its saving back, and a prediction that has no character left isn't counted. But once a note is opened again, its earlier count stands, even if those words are erased.

### Files
- Copies are named DATE.1.bak, DATE.2.bak and so on. A version that's already in the day's last .bak isn't copied again, and a copy that was made by a try that went on to fail is named by the try that succeeds.
- Quitting or turning the day writes a saved note again if someone has removed or emptied its file.
- A failed save isn't a change of his, so a note that he hasn't changed gets no draft. If the program ends first, it tries once more to put that note away, and prints the name of any copy, or the note itself if it fails.
- If he chose Save with no changes and it failed, leaving the note finishes that save, unless the file's time says that someone has changed it since.
- Saving a draft that came back keeps the file that it replaces as a .bak.
- A file that isn't UTF-8 is named on the screen and not learned from.
- The pace is kept in the folder's file `pace`, in milliseconds.

### A new day
- "It's a new day." comes before the turn's other notices, in place of the old notice. A highlight that was resting goes on resting.
- If the text that the turn would save over can't be kept, the save has failed. A file with no text, or with only another count, isn't kept.
- A sleep in mid-scan brings the highlight to rest only if it lasted over a minute and the day is due to turn.
- A date that the clock reaches again, after being set back, is a new date.

### The switches and the screen
- A switch's key is judged by what xterm sends for it, so one that only some terminals can send, such as cmd+up or f21, is refused. Ctrl-C can be a switch, and then doesn't end the program.
- A switch whose bytes also start longer keys counts as soon as they arrive with nothing behind them.
- The highlight waits while a switch is held, and after a press its first stop is longer by the hold time.
- Each switch has its own hold. If a stall begins while a switch is being ignored, it's ignored until up to 120 ms after the stall, since it may still be held.
- If the program stalls past the end of a step, the first press made meanwhile gets what was on the screen, and any others are ignored. If it stalled just as the screen changed, the first is ignored too, and the highlight gets a whole stop again. Keys count again within about 120 ms, since he must never be locked out. They're also ignored for that long after the press that ends a rest, and after the day has turned at that press.
- On a small screen, a line of the note and the whole board always show. A notice takes the row of the pace and the count if it needs it, and one that still doesn't fit is shown in parts, five seconds each. The date is shortened, and the longest offers are cut and are named in the bottom line.
