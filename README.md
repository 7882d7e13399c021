# Witnessed Ceremony Script

Before an online election, officials meet in front of observers to make the key that will open the count. A machine splits the key into *shares*, and writes each to a card that a *custodian* keeps. It takes a set number of cards to open the count, so nobody can do that alone. Every card and piece of equipment is kept in a tamper-evident bag, whose numbered *seal* is read aloud before it's cut open. That meeting is a key ceremony.

This page leads the ceremony's chair through it, one spoken step at a time, and follows every bag, card and custodian. When something goes wrong, it writes a *detour* of steps that put it right. It ends with minutes to sign and a custody history of every object. It has no server, and never sees a key.

These words are used throughout:

- An *item* is a card or a piece of equipment. One that's *struck* can't be trusted, and is out of use for good. It's *quarantined* in the evidence box, and a spare takes its place.
- *The wipe* clears the machine once all the cards are written, so that the key is only on the cards.
- A key is *void* once it's given up, because something that had a part in it was struck or the ceremony is called off.
- A custodian who *stands down* is never given a card again, and a *deputy* is sworn in for theirs.
- A *barred* number is one that no later real ceremony in this browser may use.

## Try it

You need Stet, whose pages are experimental, and Node 22.15 or later. Start the page from this folder:

    stet run

1. Open http://127.0.0.1:8080, and press **Try a rehearsal**, which has a made-up cast.
2. Read "Open the ceremony" aloud. Mark Grace Tan and Hugo Silva as confirming it, and press **Tick this step**.
3. Press **Someone left**, and choose Chen Wei. The page shows a detour of 3 steps, which has "Swear in Elif Demir for Card 3". Press **Put it on the record**.
4. Press **Let the cast play**. In under a minute, the page says "The ceremony is closed".
5. Press **Read the minutes**. They have 40 steps, and their table gives Card 3 as "With Elif Demir".

## Holding a real ceremony

Press **Plan a ceremony**, and give your own people and seal numbers. On the day, read each step aloud, type any number that's read from a bag, mark who confirms the step, and tick it. A seal's number is hidden while it's being checked. If something happens, say so with the buttons below the step. There's no undo, so you see each detour before it goes on the record.

**Custody** has the history of every item and bag, a chart that marks what's struck or missing, and a CSV. A rehearsal's CSV says that it's one in its file name and in a last column on every row. **Minutes** has the proceedings and a table of the items, to print and sign.

The plan and the ceremony are saved in the browser, and a second tab follows along. The ⋯ menu downloads the record, which another browser can open. It also *puts the ceremony away*, which downloads the record and then asks before removing it. The question says how many numbers that bars, counting each once.

If the browser can't save, Script, Custody and Minutes show a warning that offers the download. It can't be dismissed, and isn't printed. Ticking goes on, and the warning ends once a tick or a report saves everything. It stays if another tab has saved in the meantime, so download the record before reloading.

### Seal numbers

A number has up to 16 letters (A to Z, in either case) and digits, of which at least one is from 1 to 9. Spaces and the keyboard's hyphens may go anywhere. Anything else, such as a pasted en dash or tab, is refused wherever it's typed, and can't go on the record as a wrong seal.

A bag keeps its number as it was typed in the plan or under "Number on the new bag". It's only put in capitals and trimmed, and each run of spaces is made one. The minutes give a right reading as the bag's own number is written, and a wrong one as it was typed, tidied in the same way.

Two numbers are the same if they have the same letters and digits in the same order. Zeros at the front of a number with no letters don't matter, and O isn't 0. That decides whether a reading or a read-back is right, and whether a number is taken or barred. A refusal names the earlier bag as that one's number is written, and calls any barred number "broken or lost", even a wrong seal's.

## When something goes wrong

Check these decisions against your own election's procedures.

- **A custodian leaves.** Everything that's exposed is sealed. Someone with no card is sworn in, be it a deputy or a former custodian who has come back. That's whoever would then have held the fewest different cards, and on a tie whoever is listed first. They take the bag after a fresh reading on the table. With nobody like that, another custodian takes it if they still couldn't act alone. Otherwise the ceremony waits for someone to arrive.
- **A card leaves the room.** It's struck and replaced, and its custodian stands down. The exception is that after the wipe, a card may go home in a bag that's whole.
- **A witness leaves.** That's announced. While there are too few, nothing can be ticked, not even a sealing or a call-off, so keep what's open in view and sign an observer in as a witness.
- **A seal is wrong.** The chair has it read again, and a slip that's put right then isn't recorded and bars nothing. If it's still wrong, the item is struck, and is quarantined unopened. A deputy only comes in if the bag was in a custodian's keeping, or the spare would be one card too many for them.
- **Something that had a part in the key is struck.** The key is void, and every card is written again. A card that has gone home is struck then too, but its custodian doesn't stand down. If the machine still holds the key, that's erased once the equipment is open again, as the detour's last step before returning to the script.
- **Equipment or a spare is struck.** A struck machine is never opened, wiped or erased, so the minutes' outcome says if it may still hold a key. Equipment that's struck after the wipe voids nothing, and only needs a spare if a new key has to be made. A struck spare that wasn't in use isn't replaced, and no longer counts as a spare.
- **A recess is called.** Everything is sealed. Afterward the seals of all that's in use are read again, apart from equipment that's finished with.
- **The ceremony is called off.** Any key is erased before the machine goes in the safe. An open machine is erased once the cards are sealed, and a bagged one is read, opened, erased and bagged afresh. No other bag is opened, and whoever holds a card keeps it. Erasing isn't the wipe, so no card may go home.
- **There are too few spares** for all that must be replaced, counting the cards that have gone home if the key is to be voided. A call-off begins at once, and its last step says why. It isn't final until that step, unless the chair presses **Call it off**. So if a card comes back in time, and there are then enough spares, the ceremony goes on with a new key.

### Damage or loss

The chair can report any item that's in the room and not in the evidence box, with a note for the minutes. What's already struck can only be reported missing or found.

| What's wrong | It's offered for | What follows |
|-|-|-|
| Its bag tore in full view | A bag that has been watched, as rule 21 says | Nothing is struck. The seal is read, and the item is unsealed and sealed afresh. That comes after all that's struck is dealt with and any deputy is sworn in. |
| Its bag was found damaged | Any bag | The detour is that of a wrong seal. |
| It doesn't work | Anything that's out of its bag | It's struck, sealed, quarantined and replaced. Its custodian only stands down if they then lose it or carry it off before the wipe. |
| It's missing | Anything but a card in the machine, or the machine with a card in it | It's struck and replaced, and whoever held it stands down, even if it was already struck. |
| It has turned up | Anything that's missing | It's put on the table, sealed if it's bare, and quarantined. |

Until a torn bag is cut open, it counts as found damaged as soon as it leaves the room, or a recess or any call-off is under way. That's announced as a step of its own.

The histories and the CSV say what was wrong. The minutes' table gives the first reason for which each item was struck, and their outcome names all that's still missing, with its last place.

## The rules that always hold, and what's proved

**Each rule below is proved, apart from what it calls only tested.** The proofs cover every plan that's accepted, any run of steps and mishaps, and all three [editions](#older-records) of the script, unless a rule says otherwise. A plan, and each event of a record that's opened, is checked at run time, and the proofs say what follows from that. They have two gaps:

- They're about what's on the record. The words, pictures and files that are made from it are only tested, and so is that a step does just what its words say.
- They begin with the safe already stocked. That it has the plan's items, in bags with the numbers that were typed, is only tested.

### People and objects

1. **Every object has exactly one holder or container.** The safe, the table and the evidence box are containers, and the chair is never a holder. Nothing adds or loses an item. A bag is round one item or has been cut open, never both. Only a bare card can be inside equipment, which is then open and on the table. A step moves, seals or unseals one item at most, and a report only moves the cards that someone left behind, or what has turned up. *Only tested:* that a step moves the right item to the right place.
2. **No step gives one person enough cards to act alone,** even one after another, and even counting blank, failed and struck cards. No witness holds a card, and cards on the table or in the safe count for nobody. *Only tested:* that the script finds someone who may take a card if there's anyone, and never picks someone who stood down.
3. **A step can't be ticked without its witnesses.** It takes the plan's number of them, which is at least one. They have different names, and none was reported to be out of the room. A person also confirms their own swearing in, and any step that moves a card to or from their hands, or reads, cuts or changes its bag there. A rehearsal's cast confirms nothing in a real ceremony, and the planner doesn't change how many cards or witnesses are needed. *Only tested:* that a custodian confirms the reading or sealing of their card while nobody holds it, and that the marked boxes are the names that are recorded. So is that names are one person's if they differ only in capitals, spaces, invisible characters or the form of a letter, apostrophe or hyphen.

### Seals

4. **A broken seal's number is never reused.** It stays listed as broken, and is never on a bag again in that ceremony, in any spelling. *Only tested:* which spellings are the same number.
5. **Putting a real ceremony away bars every number that's in doubt.** Those are its broken seals, each bag that was reported torn, damaged or missing, even if it turned up, and both numbers of each wrong seal, even if one is another bag's. The planner refuses a barred number. *Only tested:* that nothing else is barred, and that the planner is given the list.
6. **A bag's number is written one way wherever it's shown whole.** A new bag has its number just as it was given, nothing changes that, and a right reading counts however it's spelled. *Only tested:* that a right reading never strikes the item, and that the words, the room and the records show each number that way, from left to right even beside a name that runs the other way. Only the chart may shorten one.
7. **No bag is cut open or handed over unread.** Before each "Unseal" or "Hand" step, its number was read right since the last recess was called. From the second edition on, whoever takes the bag or what was in it confirmed that reading, and nobody has been sworn in for the card since. *Only tested:* that no other step cuts a bag open.
8. **Everything in the room is in a bag** when someone is sworn in, a card is handed over, a recess is taken or the ceremony is called off. A torn bag counts as a bag, and what's missing isn't in the room.
9. **A torn bag is cut open or its item is struck before the script goes on.** Until then no key is made, written or wiped, no card is handed over, and the ceremony can't close. It's struck if a recess is called, the ceremony is being called off, or its holder leaves with it.

### What's struck, and the key

10. **Nothing that's struck is used again.** A wrong seal strikes an item for good, and so does damage, failure, loss, or being carried off before the wipe or with no bag. The only steps that handle it are taking it out of the machine, sealing it and quarantining it. No key is made, written or wiped while any equipment in use is struck.
11. **The script waits until all that's struck is set aside,** and replaced if it's still needed. That means in the evidence box, out of the room or missing, and goes for a struck card that's brought back too. Until then no bag is opened, no key is made or written, and the ceremony can't close. A call-off needs no replacement, and may open the machine to erase it once everything in the room is in a bag and all that's struck is set aside.
12. **While an item is missing, nothing moves it and no step handles it,** or takes a card out of it. It keeps its place and its bag until it's reported found. Only a report makes something missing.
13. **A ceremony only closes on a good key.** At the wipe and at the close, each of the plan's shares has a card of its own, which was written since the key was last made, is in a bag and isn't struck. Its seal has been read since the last recess, unless it's out of the room. The close comes after a wipe, with the equipment bagged and off the table unless it's missing. Nothing that's struck then has a share of that key, or is a machine that made it and wasn't wiped.
14. **A written card, or the equipment that's making the key, is only replaced once that key is void.** A share is only written while a key has been made, and not voided, wiped or erased since.
15. **Only a void key is erased,** on a machine that's open, holds it and isn't struck. Erasing never counts as the wipe, and the first edition never erases. From the second on, no machine makes a key or goes in the safe while it holds one, and any that still holds one at the end is struck.
16. **In the third edition, no key is voided and no spare is brought in unless there are enough spares** for all that's struck and still needed, and for the cards that the voiding strikes. *Only tested:* that such a ceremony closes if nothing more goes wrong, so the chair never promises a key that can't be made.
17. **The script never asks for a step that would break these rules.** Its next step is accepted once that has its confirmations and any number that it needs, which for a new bag is an unused one. The exception is "Find a deputy", which waits. *Only tested:* that choosing a step never looks up an item that isn't there, and that the page then saves the step.
18. **In the third edition, the chair never calls something sealed that isn't.** Once any card is struck, the wipe speaks only of "every card that is in use". While anything is struck or out of the room, a recess and a call-off speak only of "everything in this room that has not been struck". A torn bag that waits for a deputy is called torn. *Only tested:* all of this rule.

### The rules of admission

These three only apply as the chair enters something. A record that's opened may break them, since it may be older than they are, or come from another browser.

19. **A real ceremony's new bag can't take a barred number.**
20. **A new bag can't take a number that was read from a wrong seal** in the same ceremony.
21. **Only a bag that has been watched can be reported torn in full view.** Nobody watches a bag during a recess, even one that was sealed for it, so it must have been sealed or read right since the last recess was taken. *Only tested:* that it must also have been so since the last recess was called, and can't have left the room since.

### The record and the page

22. **A record only grows,** by one step or report that the rules have just accepted. One that's refused changes nothing. A record keeps its edition, and opening it skips nothing.
23. **The saved ceremony is only added to or removed if it's the record that the tab says it's showing.** Beginning or opening another only replaces one that can no longer be played back. *Only tested:* that a tab says so rightly.
24. **The page asks before it puts a ceremony away,** and starts a real one's download first. *Only tested:* that the file has the whole record.
25. **The chart's bars have no gap or overlap,** and match the places, seals and marks that they're given. *Only tested:* finding those for each moment.
26. **The page never shows an unsaved step without saying so.** *Only tested:* all of this rule.
27. **Every saved plan and record still opens,** and a record has the minutes and histories that it had. *Only tested:* all of this rule, though the compiler also checks the saved types against saved/, apart from the reader of a seal's number.

### How the rest is tested

Whatever this file says outside those rules is only tested.

- **Random ceremonies** have random casts, equipment, spares and mishaps, also inside detours. An observer who keeps their own notes checks that each comes to an end, follows the decisions above, offers just the right reports, and strikes, voids and calls off nothing needlessly. Other tests check their words, the warning before each mishap, the minutes' outcome, and every history at every moment.
- **Seal numbers** are checked against a plain model on random typing, and random ceremonies are played again in other spellings. test/number_order.py measures how Chromium draws each number beside names in Arabic and Hebrew.
- **The editions** are pinned by sixteen saved records, thirteen of them word for word, and by fingerprints of the steps of over a thousand random ceremonies in each edition, and of the words of some hundreds. A change to a detour that's rarer than that could still get by.
- **The page** is worked as a chair would work it, also in two tabs, with full storage and on a phone. One test follows the example above.

## Older records

There are three editions of the script. This file describes the third, which every new ceremony gets, even from a plan that was saved earlier. An older record opens as it was ticked, keeps its words, and goes on by its own script.

- **The first two** may call something sealed that isn't, and only find that there are too few spares once they've brought in those that there are.
- **The first** also has no "Damage or loss", may hand a deputy a bag on an earlier reading, gives a free card to the first person listed who has none, and never erases a void key. Its chair still starts the machine "with nothing stored on it", and its minutes don't say that a call-off left a key there. So have the machine erased before a new key is made or it's sealed for the safe, and write that on the minutes.

A record doesn't keep the words that were read, so its minutes are written afresh in its edition's. One that was saved before numbers kept their spelling shows 004-1170 as 41170, though a plan that hasn't been begun shows it as it was typed.

A version of the page from before the third edition can't open a ceremony that this one has begun. One from before numbers kept their spelling can't read the barred numbers if any has a letter, a space, a dash, a zero in front or over 12 digits.

## What it can't do

The first three limits matter most.

| Limit | What the chair should do |
|-|-|
| **A deputy isn't given a card's PIN,** which only the custodian who chose it knows. | Have it passed on by your own procedure before they leave, or the deputy can't use that share at the count. |
| **Putting a ceremony away or closing the page seals nothing,** and it carries on later with no fresh reading. | Call a recess first, tick until "Take the recess" is next, and tick that when everyone is back. If something was left open and unwatched, call the ceremony off. |
| **An earlier download opens with no warning,** without the mishaps and broken seals that came after it. Every download has the same name. | Rename each with its time, and check the last step under Minutes before going on. |
| A card that went home and came back isn't read again. | Call a recess, after which it is. |
| Nothing is said when a wrong reading is another bag's number, or a broken seal's. | Compare it with the numbers in the room, and report any bag that shares it as found damaged. |
| The minutes' table and the histories list a wrong seal's bag under its number on record. | When checking the evidence box, take the number that was read from the proceedings. |
| What turns up is taken to be in the bag that it was lost in, if it had one. A torn bag that counts as damaged gets no new one. | Put it in a further bag for the evidence box, and give that number in the report's note or write it on the minutes. |
| The table may hold enough cards to open the count, and the chair's handling of bags isn't counted. | Keep the witnesses at the table until those cards are handed over. |
| A custodian may end with several cards, and nothing says that fewer people can then open the count. | Sign in more deputies before a card falls free, or say so and write it on the minutes. |
| A card that's taken from inside the machine can't be reported missing there. | Report that it doesn't work, with a note, which voids the key. Report it missing once the record has it out of the machine. |
| There's no button for replacing the chair, or for someone who takes one of their two cards. Nothing can be reported once the ceremony is over. | Report the card that was taken as missing. Write the rest on the minutes before they're signed. |
| A newcomer's role can't be changed, and Enter records them at once. | Choose "Joining as" before typing the name. |
| The opening gives the plan's number of cards, even if too many have already been reported lost. | Read on, since the losses are announced next and the call-off follows. |
| The sheet of signatures doesn't say which ceremony it belongs to, and a rehearsal's minutes only say so at the top. | Write the election, the date and the number of steps on that sheet, and "rehearsal" on each sheet of one. |
| A number is only hidden during its own check, and only on the Script screen. | Stay on that screen until it has been typed. |
| The page takes the chair's word for who confirmed a step. One person under two names, or with a look-alike letter from another alphabet, counts as two. | Check each person's identification, and keep the signed minutes as the evidence. |
| A record that's opened is refused if it breaks a rule, but it isn't signed, so an edit that keeps the rules goes unnoticed. | Compare it with the signed minutes. |
| Only the browser that put a ceremony away knows its barred numbers, until its storage is cleared or can't be read. The plan in a record that's opened isn't checked against them. | Keep each record, and check new bags against it by hand in another browser or after an unreadable save. Practice with **Rehearse it first**, which bars nothing. |
| Outside a ceremony, a failed save only brings a notice that can be dismissed. | Free some storage, reload, and see that the plan is there, or that the ceremony was put away. |

## The code

    stet test --scripts    # needs Chromium and Python
    stet prove
    stet release           # writes the site to site/dist

In site/src, rules/ has the ledger, the steps and the detours, words/ turns those into sentences and histories, and views/ draws them. Begin with rules/ledger.stet and rules/script.stet. What's proved of the script is in rules/promises.stet and the claims in rules/ceremony.stet. AGENTS.md says where the rest is.

The page uses Stet's look, data table, dialogs, tabs, menus, toasts, tooltips, avatars, icons and file button. It leaves out shortcuts and undo, since a confirmation should be deliberate, and taking back a step would free a broken seal's number. It needs no combobox, since each list of people is short enough to show whole. Nor does it use panes, tree_view or zoomable, since the columns have to stack on a phone, nothing in the list of steps folds or is picked, and the chart only scrolls sideways.
