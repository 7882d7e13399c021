# Witnessed Ceremony Script

A read-aloud script for an election key ceremony. It leads the chair one spoken step at a time, follows every sealed bag, card and custodian, and writes the detour when something goes wrong. It has no server, and never sees a key. It's written in Stet, whose pages are experimental.

    stet run --watch    # serves it at http://127.0.0.1:8080, with Node 22.15 or later
    stet test           # some of the page tests need Chromium, and --scripts needs Python too
    stet prove
    stet release        # writes the site to site/dist

## Using it

**Try a rehearsal** with a made-up cast, which can play itself, or **plan a ceremony** with your own people and seal numbers. Read each step aloud, type any number that's read from a bag, mark who confirms it, and tick it. While a seal is being checked, its number is hidden on the Script screen. If something happens, say so with the buttons below the step. There's no undo, so you see each detour before it goes on the record.

**Custody** has the history of every card, piece of equipment and bag, with a chart that marks what's struck or missing. **Minutes** has the proceedings and a table of every card and piece of equipment, to print and sign. The plan and the ceremony are saved in the browser, and a second tab follows along. The ⋯ menu downloads the record, which another browser can open. It also puts a ceremony away, which downloads the record and then asks before removing it. For a real ceremony, the question says how many numbers that bars in this browser for good: its broken seals, its damaged and missing bags, and both numbers of each wrong seal, counting each number once. A rehearsal's custody CSV says that it's one in its file name, and in a last column on every row.

**If the browser can't save,** as when its storage is full, Script, Custody and Minutes show a warning that can't be dismissed and offers to download the record. It isn't printed. Ticking goes on, and each tick or report tries to save everything again, which ends the warning. If another tab has saved in the meantime, its record is never overwritten, so the warning stays: download the record before reloading. One rule must always hold: the page never shows an unsaved step without saying so.

**There are three editions of the script.** Every ceremony that's begun now has the third, even from a plan that was saved earlier. A record that was saved under an earlier one opens as it was ticked, keeps its words, and goes on by its own script. Both earlier editions may call something sealed that isn't, and only find that there are too few spares once they've brought in those that there are. The first also never erases a void key, may hand a deputy a bag on an earlier reading, and gives a free card to the first person listed who has none.

## Seal numbers

A seal's number has up to 16 letters and digits, with spaces or dashes anywhere. The letters are A to Z, in either case, and at least one digit is from 1 to 9. Anything else is refused wherever it's typed, and can't go on the record as a wrong seal.

A bag keeps its number as it was typed in the plan, or under "Number on the new bag", with its zeros and dashes. It's only put in capitals and trimmed, and each run of spaces is made one. The spoken lines, the room, the histories, the minutes and the CSV show it that way, whole. The chart may shorten it. It runs from left to right wherever it's shown, even beside a name that runs the other way.

Two numbers are the same if they have the same letters and digits in the same order, whatever their capitals, spaces and dashes. Zeros at the front of a number with no letters don't matter. Every other letter and digit does, and O isn't 0. That decides whether a reading or a read-back is right, and whether a number has been used or barred. The minutes give a right reading as the bag's own number is written, and a wrong one as it was typed, tidied in the same way.

When a new bag is refused because its number is taken or barred, the page names the earlier bag as that one's number is written. A dash is the keyboard's hyphen, so a pasted en dash or tab is refused. A record that was saved before numbers kept their spelling still shows 004-1170 as 41170, and a plan that hasn't been begun shows it as it was typed.

Two rules must always hold. A bag's number is written the same way wherever it's shown whole. Every saved plan and record still opens, and a record has the minutes and histories that it had.

## The rules, and what's proved

The proofs cover every plan that's accepted, and any run of steps and mishaps, in every edition unless they say otherwise. Three gaps apply throughout:

- **The proofs are about what's on the record.** The words, pictures and files that are made from it are only tested, and so is that a step does just what its words say.
- **They begin with the safe already stocked.** That it has the plan's objects, in bags with the numbers that were typed, is only tested.
- **Three rules are only applied as the chair enters something:** no barred number, no new bag with a number that was read from a wrong seal, and no tear in full view after a recess. A record that's opened from a file may break these.

Below, an *item* is a card or a piece of equipment, and one that's *struck* is out of use for good. A *share* is one card's part of the key. The *wipe* clears the machine once all the cards are written, and a *void* key is one that has been given up.

| Rule | Proved | Only tested |
|-|-|-|
| Every object has exactly one holder or container. | A card or piece of equipment has just one place, and nothing that happens adds or loses one. A bag is round one item or has been cut open, never both. Only a card that's out of its bag can be inside equipment, which is then open and on the table. A step moves, seals or unseals one item at most, and a report only moves the cards that someone left behind, or something that has turned up. | That a step moves the right object to the right place. |
| No step gives one person enough cards to act alone. | Nobody holds enough cards to open the count, or has held that many one after another. Blank and struck cards count too. No witness holds a card, and nor does the chair. Cards on the table or in the safe count for nobody, even while the chair bags or fetches them. | That the script finds someone who may take a card if there's anyone, and never picks someone who stood down. |
| A broken seal's number is never reused. | A number that comes off an item is listed as broken, stays listed, and is never on a bag again in that ceremony, in any spelling. A new bag can't take a number that was read from a wrong seal in that ceremony either. Putting a real ceremony away bars its broken seals in that browser, every bag that was reported torn, damaged or missing, and both numbers of every wrong seal. The planner refuses a barred number, and so does a real ceremony for a new bag. | Which spellings are the same number, such as "0042" and "4-2", that nothing else is barred, and that the planner is given the barred numbers. |
| A step can't be ticked without its witnesses. | Each ticked step was confirmed by the plan's number of witnesses, which is at least one. They have different names, and none was reported to be out of the room. No step moves a card to or from someone's hands, or reads, cuts or changes its bag there, unless they confirm it. Nobody is sworn in unless they confirm that. | That a custodian also confirms the reading or sealing of their card while nobody holds it. That names count as one person if they differ only in capitals, spaces, invisible characters or the form of a letter, apostrophe or hyphen. That the boxes that were marked are the names that are recorded. |

These are proved of the script and its detours:

- **The script never asks for a step that would break these rules.** The rules accept its next step once that has its confirmations and any number that it needs, which for a new bag is an unused one. The exception is "Find a deputy", which waits. That the page then saves the step is only tested.
- **No bag is cut open or handed over unread.** Before each "Unseal" or "Hand" step, the bag's number was read, and was right, since the last recess was called. That no other step cuts a bag open is only tested.
- **A bag keeps one spelling on the record.** A new bag has its number just as it was given, and nothing changes a bag's number, before or after it's cut open. A reading of the same number is noted as right, however it's spelled. That a right reading never strikes the item is only tested.
- **A bag that was left for a recess isn't reported torn in full view.** No such report is added to a record unless the bag has been read right or sealed since the last recess was taken.
- **From the second edition on, nobody takes a bag on a reading that they didn't confirm.** Whoever comes to hold a bag, or what was in it, confirmed that bag's right number, with no recess since and nobody sworn in for the card since.
- **From the second edition on, no key is made on a machine that holds one.** Nor is a machine put in the safe with a key, and when the ceremony is closed or called off, any machine that still has one is struck.
- **Only a void key is erased,** or that of a ceremony that's being called off. The machine is open, holds a key and isn't struck. Erasing never counts as the wipe, and the first edition never erases.
- **At the wipe and at the close, each of the plan's shares has a card of its own.** Each card was written since the key was last made, is in a bag, and isn't struck. Each has had its seal read since the last recess, unless it's out of the room. For a card that went home and came back, that reading may be from before it left. The close only comes after a wipe, and with the equipment bagged and off the table, unless it's missing.
- **A wrong seal strikes an item for good,** and so does carrying a card off before the wipe.
- **The script waits for whatever is struck to be set aside,** which means in the evidence box, out of the room or missing. It also has to be replaced, if it's still needed. Until then no bag is opened, no key is made or written, and the ceremony can't close. That goes for a struck card that's brought back, too. The one exception is a call-off, which may open the machine to erase its key, once everything in the room is in a bag and all that's struck is set aside.
- **Nothing that was found damaged, failed or went missing is used again.** Each such report strikes it for good. The only steps that handle what's struck are taking a card out of the machine, sealing and quarantining. No key is made, written or wiped while any equipment in use is struck. At the close, nothing that's struck has a share of the latest key, or is a machine that made that key and wasn't wiped.
- **While an object is missing, nothing moves it and no step handles it.** Its place and its bag stay as they were until it's reported found, and no card is taken out of a machine that's missing. Nothing counts as missing unless it was reported so.
- **A torn bag is cut open or struck before the script goes on.** Until then no key is made, written or wiped, no card is handed over, and the ceremony can't close. What's in it is struck if a recess is called, the ceremony is being called off, or its holder leaves with it. A card that's carried off with no bag is struck too, even after the wipe.
- **In the third edition, no key is voided and no spare is brought in unless there are enough spares** for all that's struck and still needed, and for the cards that the voiding strikes. That such a ceremony then closes, if nothing more goes wrong, is only tested.
- **A written card, or the equipment that's making the key, is only replaced once that key is void.** A share is only written while a key has been made, and not voided, wiped or erased since.
- **Everything in the room is in a bag** when someone is sworn in, a card is handed over, a recess is taken or the ceremony is called off. A torn bag still counts as a bag, and what's missing doesn't count as being in the room.

These are proved of the record and the page:

- **A record only grows,** by one step or report that the rules have just accepted. One that's refused changes nothing. A record keeps its edition, and opening it skips nothing.
- **The saved ceremony is only added to or removed if it's the record that the tab says it's showing.** That a tab says so rightly is only tested. Beginning or opening another only replaces one that can no longer be played back.
- **The page asks before it puts a ceremony away.** For a real one, it starts a download first. That the file has the whole record is only tested.
- **The rehearsal's cast offers no confirmation in a real ceremony.**
- **The planner doesn't change how many cards or witnesses are needed.**
- **The chart's bars have no gap or overlap,** and match the places, seals and marks that they're given. Finding those for each moment is only tested.

All the rest is only tested:

- **Random ceremonies** have random casts, equipment, spares and mishaps, damage and loss among them, also inside detours. An observer who keeps their own notes checks each against the decisions below. These tests are what show that a ceremony comes to an end, that a departure brings in a deputy, that the right person is chosen, that the right people stand down, that just the right reports are offered, that a tear strikes nothing needlessly, that erasing waits for the cards to be sealed and, after a void, for all the equipment to be open, that each card ends with its custodian, that nothing is voided or called off needlessly, and that choosing a step never looks up an item that isn't there. They also check each step's words, that nothing is called sealed that isn't, that no key is promised on the way to a call-off, the warning before each mishap, the machines and missing objects that the minutes' outcome names, and every history at every moment, with what's out of the room or struck.
- **Seal numbers.** What's accepted, how it's tidied and which numbers are the same are checked against a plain model, on random typing. Random ceremonies are played again with letters, or zeros and dashes, on every bag and another spelling in every right reading. Their minutes, histories and CSV have to give each bag's own spelling throughout. test/number_order.py measures the order in which Chromium draws each number, in the room, the spoken lines, the chart, its tips, the histories and the minutes, beside names in Arabic and Hebrew.
- **Older records.** Seven records of the first edition, eight of the second and one of the third, in site/src/rules/old_records, have to go on opening. Thirteen of them also have to keep their minutes and histories, word for word, as does a smooth rehearsal. In each edition, fingerprints of 1,300 random ceremonies change if their order of steps does, and so do those of 1,000 with damage and loss from the second on. Others cover the words of 200 or more in each edition, and 200 of the first edition's histories. A change to a detour that's rarer than that could still get by. The compiler checks the saved types against saved/, except for a seal's number, whose reader is written by hand and only tested.
- **The page** is tested for saving each step that the rules accept, warning just when what it shows isn't what's saved, a second tab, one that has fallen behind, the planner, the edition that a new ceremony gets, the hidden number, each field that takes a seal, long numbers on a phone, the reports of damage or loss, the question before putting a ceremony away, and the chart, tables, dates and CSV.

A plan, and each event of a record that's opened, is checked at run time. The proofs say what follows once those checks have passed.

## What was decided where the brief is silent

Check these against your own election's procedures. They describe the third edition.

- **A custodian leaves.** Everything that's exposed is sealed. Someone who's custodian of no card is sworn in, be it a deputy or a former custodian who has come back. That's whoever would then have held the fewest different cards, and on a tie whoever is listed first. They take the bag once they've confirmed a fresh reading of it on the table. With nobody like that, another custodian takes it if they'd still be short of the threshold. Otherwise the ceremony waits for someone to arrive.
- **A seal is wrong.** The chair is asked to have it read again. If it's still wrong, the bag goes unopened into the evidence box, and a spare takes its place. With no spare, the ceremony is called off. A deputy only comes in if the bag was in a custodian's keeping, or the spare would be one card too many for them. Putting a real ceremony away bars the number on record and the one that was read, even if that's also another bag's, and in any edition. A slip that's put right at the second reading isn't recorded, and bars nothing.
- **A card leaves the room before the machine is wiped.** It's struck and replaced in the same way, and so is its custodian. After the wipe, a custodian may take their card home.
- **Something that had a part in the key is struck.** The key is void, and every card is written again. A card that has gone home is struck then too, but its custodian doesn't stand down. If the machine still holds the key, that's erased once the equipment is open again, as the last step before returning to the script.
- **The ceremony is called off,** by the chair or for lack of a spare. If the machine holds a key, that's erased before it goes in the safe. An open one is erased once the cards are sealed. A bagged one is opened once all that's struck is set aside and its seal has been read, and is then bagged afresh. No other bag is opened, and whoever holds a card keeps it. Erasing isn't the closing wipe, so a card that leaves the room afterward is still struck.
- **There are too few spares** for all that must be replaced, counting the cards that have gone home if the key is to be voided. The call-off begins at once, no further spare is brought in, and its last step says that there are too few. The chair never promises a key that the spares can't make. The spares are counted afresh for each step, so if a card that went home is brought back before that last step, and there are then enough, the ceremony goes on with a new key. To end it anyway, press "Call it off".
- **A machine that's struck** is never opened, so it keeps any key that it has. The minutes' outcome says so, in every edition.
- **A witness leaves.** That's announced. While there are too few, nothing can be ticked, not even a step that seals something, or a call-off. An observer can be signed in as a witness.
- **A recess** seals everything, and the seals of all that's in use are read again afterward, apart from equipment that's finished with.
- **The chair never calls something sealed that isn't.** Once any card is struck, the wipe speaks only of "every card that is in use". While anything is struck or out of the room, a recess and a call-off speak only of "everything in this room that has not been struck". A torn bag that waits for a deputy is called torn.
- **The safe, the table and the evidence box count as containers.** The chair bags and fetches things in full view, and is never recorded as holding one.

## Damage or loss

The chair can report any object that's in the room and not in the evidence box, with a note for the minutes. A first-edition ceremony has no such button.

| What's wrong | It's offered for | What follows |
|-|-|-|
| Its bag tore in full view | A bag that was sealed or read right since the last recess was called, and hasn't left the room since. Once that recess has been taken, it has to have been sealed or read right since the break | Nothing is struck. Once all that's struck is dealt with, its seal is read, and it's unsealed and sealed afresh. If a recess or a call-off comes before it's unsealed, or it leaves the room, it counts as found damaged. |
| Its bag was found damaged | Any bag | All that follows a wrong seal. |
| It doesn't work | Anything that's out of its bag | It's struck, sealed, quarantined and replaced. Nobody stands down, but a card still counts among those that its custodian has held. A machine is never wiped or erased. |
| It's missing | Anything but a card in the machine, or the machine with a card in it | It's struck and replaced, and whoever held it stands down. It stays on the record where it last was. |
| It has turned up | Anything that's missing | It's put on the table, sealed if it's bare, and quarantined. |

The key is void just when it would be for a wrong seal. What's already struck can only be reported missing or found. A struck spare that wasn't in use isn't replaced, and no longer counts as a spare. Equipment that's struck after the wipe voids nothing, and needs no spare unless a new key has to be made. Putting a real ceremony away bars the numbers of its damaged and missing bags. The histories and the CSV say what was wrong, and the minutes' outcome names all that's still missing, with its last place.

Two rules must always hold. Nothing that was found damaged, failed or went missing is ever used again, and no ceremony closes on a key that such an object holds, whole or in part. While an object is missing, nothing moves it and no step asks anyone to handle it.

The ticket left these open, so check them too:

- **A bag that tears once a recess or a call-off is under way** counts as found damaged at once. That includes a call-off for lack of a spare. Whenever a tear comes to count as damage, that's announced as a step of its own.
- **A bag that was sealed for a recess** wasn't watched during the break, so it can't be reported torn in full view until it has been read right or sealed again. An earlier version allowed that report, and a record that has one still opens.
- **A torn bag is changed** after any deputy is sworn in, and before any card is handed over. A card that leaves the room while it's out of its bag is struck, even after the wipe.
- **A bag that went missing** is barred even if it turns up, and so is a torn one that was never changed.
- **Whoever loses a card that's already struck** stands down, and so does whoever carries off a failed card before the wipe. The minutes' table gives the first reason for which something was struck.

## What it can't do

Three limits matter most:

- **A deputy isn't given a card's PIN.** If the cards have PINs, only the custodian who chose one knows it. Have it passed on by your own procedure before they leave, or the deputy can't use that share at the count.
- **A ceremony that's carried on later needs a recess called first.** Putting it away or closing the page seals nothing, and it carries on with no fresh reading. So call a recess, tick until "Take the recess" is next, and tick that when everyone is back. If something was left open and unwatched, call the ceremony off.
- **An earlier download opens with no warning,** without the mishaps and broken seals that came after it. Every download has the same name, so rename each with its time, and check the last step under Minutes before going on.

These are the others, with what the chair should do:

| Limit | What to do |
|-|-|
| A card that went home and came back isn't read again. | Call a recess, after which it is. |
| Nothing is said when a wrong reading is another bag's number, or a broken seal's. | Compare it with the numbers in the room, and report any bag that shares it as found damaged. |
| The minutes' table and the histories list a wrong seal's bag under its number on record. | When checking the evidence box, take the number that was read from the proceedings. |
| What turns up is taken to be in the bag that it was lost in, if it had one. A torn bag that counts as damaged gets no new one. | Put it in a further bag for the evidence box, and give that number in the report's note or write it on the minutes. |
| With too few witnesses, nothing can be sealed or called off. | Keep what's open in view, and sign an observer in as a witness. |
| The table may hold enough cards to open the count, and the chair's handling of bags isn't counted. | Keep the witnesses at the table until those cards are handed over. |
| A custodian may end with several cards, and nothing says that fewer people can then open the count. | Sign in more deputies before a card falls free, or say so and write it on the minutes. |
| A card that's taken from inside the machine can't be reported missing there. | Report that it doesn't work, with a note, which voids the key. Report it missing once the record has it out of the machine. |
| There's no button for replacing the chair, or for someone who takes one of their two cards. Nothing can be reported once the ceremony is over. | Report the card that was taken as missing. Write the rest on the minutes before they're signed. |
| A newcomer's role can't be changed, and Enter records them at once. | Choose "Joining as" before typing the name. |
| The opening gives the plan's number of cards, even if too many have already been reported lost. | Read on, since the losses are announced next and the call-off follows. |
| The sheet of signatures doesn't say which ceremony it belongs to, and a rehearsal's minutes only say so at the top. | Write the election, the date and the number of steps on that sheet, and "rehearsal" on each sheet of one. |
| A number is only hidden during its own check, and only on the Script screen. | Stay on that screen until it has been typed. |
| It takes the chair's word for who confirmed a step. One person under two names, or with a look-alike letter from another alphabet, counts as two. | Check each person's identification, and keep the signed minutes as the evidence. |
| A record that's opened is refused if it breaks a rule, but it isn't signed, so an edit that keeps the rules goes unnoticed. | Compare it with the signed minutes. |
| Only the browser that put a ceremony away knows its barred numbers, until its storage is cleared or can't be read. The plan in a record that's opened isn't checked against them. | Keep each record, and check new bags against it by hand in another browser or after a damaged save. Practice with **Rehearse it first**, which bars nothing. |
| Outside a ceremony, a failed save only brings a notice that can be dismissed. | Free some storage, reload, and see that the plan is there, or that the ceremony was put away. |
| A first-edition ceremony never erases a void key. The chair still starts the machine "with nothing stored on it", and the minutes don't say that a call-off left a key on it. | Have the machine erased before a new key is made or it's sealed for the safe, and write that on the minutes. |

A version of the page from before the third edition can't open a ceremony that this one has begun. One from before seals kept their spelling can't read a list of barred numbers that has a number with a letter, a space, a dash, a zero in front or over 12 digits. A record doesn't keep the words that were read, so its minutes are written afresh in its edition's.

## The code

In site/src, rules/ has the ledger, the steps and the detours, words/ turns those into sentences and histories, and views/ draws them. session.stet keeps the record, by the rules in rules/saved.stet. Begin with rules/ledger.stet and rules/script.stet. Damage and loss are in rules/troubles.stet, and seal numbers in rules/seals.stet. What's proved of the script is in rules/promises.stet and the claims in rules/ceremony.stet, and rules/soundness.stet has the facts that those proofs rest on.

The page uses Stet's look, data table, dialogs, tabs, menus, toasts, tooltips, avatars, icons and file button. It leaves out these:

- **shortcuts and undo,** since a confirmation should be deliberate, and taking back a step would free a broken seal's number.
- **combobox,** since each list of people is short enough to show whole.
- **panes, tree_view and zoomable,** since the columns have to stack on a phone, nothing in the list of steps folds or is picked, and the chart only needs to scroll sideways.
