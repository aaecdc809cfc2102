# Notes

## Open questions
- If he has changes that can't be saved, and someone corrects the file before the next try, whose version should stay? With no fault it would be theirs, as the later one, but they never saw his changes. For now his go in the file, as unsaved changes always do, and theirs is kept in a .bak that he's told of.

## Rules that must always hold
1. I can do everything with my two switches, including saving and undoing.
2. Choices never move while a scan is under way, and I get the one that's highlighted.
3. The words that I've used most after the previous word are offered first.
4. Undo puts back exactly what I had, and a choice that I undo teaches the predictor nothing.
5. What I've written is never lost, and is never called saved when it isn't.
6. A saved note is my text, with a true count of the presses that prediction saved.
7. An offer never splits the number that I'm writing.
8. If the program accepts the keys of my switches, both of them work.
9. A line is only offered with the numbers that it had in the latest earlier note that has it.
10. The line that I choose is written exactly as offered, and one Undo takes all of it back.
11. I can reach every line on offer with my two switches.
12. If I leave it running overnight, I find today's note in the morning.
13. By itself it only ever turns to today, and only from an earlier day.
14. When I open Lines…, I'm never offered a dose that the latest note with that line no longer has.
15. A failed save that's tried again never changes whose version ends up in the note's file.
16. Text that was saved is never wiped out by a save that I didn't choose.

## Other rules
- A word is letters with their accents, and digits and other numbers such as ½. An apostrophe or a hyphen inside it belongs to it, and so does . , : or / between digits, so 2.5 and 8:30 are one word each.
- Straight after a digit and one of . , : / -, the number is still being written. The only words offered are known ones that begin with all of it, sign included, ranked after the word before it. If none matches, nothing is offered.
- Otherwise a sentence ends at . ? ! or the end of a line.
- A number is the digits 0 to 9, with any single . , : / - between two of them. With the cursor between two characters of a number, no word is offered.
- The first letter of a sentence is a capital. Capital, or Small, flips the case of the next letter only, and any other edit or move cancels it. A letter with no space since the last stop stays small, as in a.m.
- Undo takes back one choice that changed the note, the cursor or the case. It goes back as far as when the note was opened.
- The back switch never undoes, so a stray press of it costs nothing.
- The open note's finished words teach the predictor at once.
- A day that was left unsaved teaches the predictor from its draft, in place of its file. A file whose name begins with a dot teaches nothing.
- Word pairs don't cross the end of a sentence. At the start of one, words are ranked by how often they've started a sentence.
- Ties in the ranking go to the word that's used more anywhere, and then by the alphabet. Case makes no difference to a count, and a word is offered as it's most often spelled. The capital that starts a sentence isn't counted as spelling, so a name that's only been seen there is offered small.
- A predicted word comes with a space. Closing punctuation, an apostrophe or a new line takes the place of that space, and so does / or - if there's a digit just before it. Nothing takes the place of a space inside a chosen line.
- A word that's chosen in mid-word replaces only what's before the cursor, since that's how he puts one word in front of another.
- Lines come from the 30 latest notes that are dated before the open day, with a draft in place of its day's file. An empty or unreadable note is one of the 30. Blank lines, the count and spaces at a line's ends are ignored.
- Those notes are read each time he opens Lines…, and any that can't be read is named. If the folder can't be read, it says so and offers no lines.
- Lines that differ only in case or in their numbers are versions of one line. Only the versions in the latest of those notes that has any are offered, each once and exactly as written there.
- Behind one of those notes that can't be read, older lines with a number are withheld, since it may have changed a dose. Lines with no number are still offered.
- A version is left out once the open note has it as often as that note does, or has as many versions of that line in all. The line that the cursor is on counts too. "give 5 ml" is another version of "Give 5 ml", so it counts only toward the versions in all.
- Only lines that begin with what's before the cursor on its line are offered, ignoring case and any spaces that start it. With more than spaces both before and after the cursor on its line, none is.
- Lines are ranked by how often, in those notes, they came straight after the line above the cursor, skipping blank lines, or began a note if there's none above. Ties go to the line that's used more in those notes, then to the one last used in the later note, and then to the version that comes first in that note. In these counts, all versions are one line, including for the line above.
- The Lines page shows five lines at a time, and stays open until he backs out. More lines shows the next five, and after the last, the first again. Any other choice, or opening the page, starts at the first five.
- A chosen line replaces what's before the cursor on its line, and comes with a line end, which the cursor follows. It counts as one prediction, and its words teach the predictor like any others.
- A line that's too wide for its row is cut with "…", and is shown above the board while it's highlighted. It may take all the room but a notice's and one line of the note, and ends in "…" there too if that isn't enough.
- The count is the last line of the note's file, and spaces and tabs after its number make no difference. A prediction that didn't help counts as nothing, so the count is never negative.
- A prediction saves two presses for each character that it adds, less the two that chose it. Presses for Capital, Numbers, Lines or More lines aren't counted. Erasing any of those characters takes its saving back. Presses for corrections aren't counted, and nor is a prediction that has no character left in the note.
- Once a note is opened again, its earlier count stands, even if those words are erased.
- If someone else changed a note's file while it was open, saving keeps their version as DATE.1.bak, DATE.2.bak and so on. A version that's already in the day's last .bak isn't copied again.
- If they changed it and he has no unsaved changes, quitting or turning the day leaves their version in place, since it's the later one, and keeps his as a .bak. If they removed or emptied it, it's written again. Until then the title still says "saved", and Ctrl-C makes no such check.
- If quitting puts either version in a .bak, the program prints which and where once the screen has closed. A copy that was made by a try that went on to fail is named by the try that succeeds.
- If a save fails, the program says so and doesn't quit, and the title says "not saved" until a try succeeds. A failure isn't a change of his, so a note that he hasn't changed gets no draft. If the program ends first, it tries once more to put that note away, and prints it if it can't.
- If he chose Save with no changes and it failed, leaving the note finishes that save, unless the file's time says that someone has changed it since.
- Only one copy of the program runs in a folder at a time.
- A file that isn't UTF-8 is named on the screen and not learned from. If it's the day's own note, it isn't opened.
- A switch's key is judged by what xterm sends for it, so one that only some terminals can send, such as cmd+up or f21, is refused. Ctrl-C can be a switch, and then doesn't end the program.
- A switch whose bytes also start longer keys, as those of escape, alt+[ and alt+shift+o do, counts as soon as they arrive with nothing behind them.
- The highlight waits while a switch is held, and after a press its first stop is longer by the hold time.
- Each switch has its own hold. If a stall begins while a switch is being ignored, it's ignored until up to 120 ms after the stall, since it may still be held.
- Every change is kept at once in DATE.draft, and comes back when that day is next opened. The note's own file changes only when it's saved. Saving a draft that came back keeps the file that it replaces as a .bak.
- If even the draft can't be written when the program ends, the note is printed.
- The pace goes from 0.2 to 10 seconds a step, and is kept in the folder's file `pace`, in milliseconds.
- Turning to another day saves the open note first, and stays on it if that fails.
- When the local date has moved on, and the open note is for an earlier day, it turns to today's as Today does. It shows the letter board, and "It's a new day." comes before the turn's other notices, in place of the old notice. Days that were skipped get no file.
- If that turn saves his changes over a file with other text, the file is first kept as a .bak, which the notice names. If it can't be kept, the save has failed. A file with no text, or with only another count, has no other text.
- It turns only while the highlight rests, which goes on resting, or at the press that ends a rest, since rule 2 comes first. If the computer slept for over a minute in mid-scan and the day is due to turn, the highlight rests in place of its next step, unless he presses first.
- It turns once for each new date, and a day that he has turned to since the date moved stays open. So does a note for the new date or a later one, on the same page. A clock that's set back turns nothing, but a date that it then reaches again is a new date.
- If the note can't be saved or today's can't be opened, it says why, stays on the same note and page, and keeps trying. That outranks rule 12, since nothing may be lost (rule 5).
- On a small screen, a line of the note and the whole board always show. A notice takes the row of the pace and the count if it needs it, and one that still doesn't fit is shown in parts, five seconds each. The date is shortened, and the longest offers are cut and are named in the bottom line.
- There's no grace after a step: a press gets the new highlight, or is ignored if the step was slow to draw. The limits that README.md gives on late presses and on a second stall are accepted, since he must never be locked out.
- If the program stalls past the end of a step, the first press made meanwhile gets what was on the screen, and any others are ignored. If it stalled just as the screen changed, the first is ignored too, and the highlight gets a whole stop again. Keys count again within about 120 ms. They're also ignored for that long after the press that ends a rest, and after the day has turned at that press.
