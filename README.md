# Witnessed Ceremony Script

A read-aloud script for an election key ceremony. It leads the chair one spoken step at a time, follows every sealed bag, card and custodian, and writes the detour when something goes wrong. It has no server, and never sees a key. It's written in Stet, whose pages are experimental.

    stet run --watch    # serves it at http://127.0.0.1:8080, with Node 22.15 or later
    stet test           # some of the page tests need Chromium
    stet prove
    stet release        # writes the site to site/dist

## Open questions for the owner

Settle the first three before a real ceremony. Each would change the order of steps, so older records would need a way to go on opening.

1. **Should the machine be wiped when a key is voided, or the ceremony is called off?** Today there's no such step. The chair makes the next key on a machine "with nothing stored on it", though the void key was never erased. A ceremony that's called off puts the machine in the safe with its key, and the custodians keep their written cards.
2. **Should a deputy always hear the seal read before taking a bag?** Today, if the bag was read on the table just before its custodian left, the deputy takes it on that reading, even if they arrived later.
3. **Should a deputy come before a former custodian?** Today, someone who left, was replaced and came back gets the next free card, ahead of a deputy who has held none. They stay short of the threshold.
4. **How should a ceremony end if its witnesses have gone for good?** Today nothing can be ticked, so it can be neither sealed up nor called off until enough arrive.
5. **Which other mishaps need a button?** There's none for replacing the chair, for someone who takes one of their two cards, or for a thing that goes missing from the table or the machine.
6. **Do your bags have letters in their numbers?** Today those are refused, and leaving them out would make A17 and B17 one seal.

## Using it

**Try a rehearsal** with a made-up cast, which can play itself, or **plan a ceremony** with your own people and seal numbers. Read each step aloud, type any number that's read from a bag, mark who confirms it, and tick it. If something happens, say so with the buttons below the step. There's no undo, so you see each detour before it goes on the record.

**Custody** has the history of every card, piece of equipment and bag, and **Minutes** has the proceedings to print and sign. The plan and the ceremony are saved in the browser, and a second tab follows along. The ⋯ menu downloads the record, which another browser can open. It also puts a ceremony away, which downloads the record and then asks before removing it.

## The rules, and what's proved

The proofs cover every plan that's accepted, and any run of steps and mishaps. They're about what's on the record, and stop where that's turned into words, pictures or JSON.

| Rule | Proved | Only tested |
|-|-|-|
| Every object has exactly one holder or container. | A card or piece of equipment has one place, by its type, and no event adds or loses one. A bag is round one item or has been cut open, never both. Only a bare card can be inside something, and that's open equipment on the table. A step touches one item at most, and a report only moves the cards that someone left behind. | That a step moves the object that its words name, to where they say, and that the room is drawn to match. |
| No step gives one person enough cards to act alone. | Nobody holds as many cards as the plan's threshold, or has held that many one after another. Blank and struck cards count too. No witness holds a card, and nor does the chair. | That the script finds someone who may take a card if there's anyone, and never picks someone who stood down. |
| A broken seal's number is never reused. | A number that comes off an item is listed as broken, stays listed, and is never on a bag again in that ceremony. Putting a real ceremony away retires its broken seals in that browser, and a retired number can't go into a plan, or onto a real ceremony's new bag. Nor can a new bag take a number that was read from a wrong seal. | That "0042" and "4-2" are read as 42, and that the planner is given the retired numbers. |
| A step can't be ticked without its witnesses. | Each ticked step was confirmed by the plan's number of witnesses, which is at least one. They have different names, and none was reported to be out of the room. No step moves a card to or from someone's hands, or reads, cuts or changes its bag there, unless they confirm it. Nobody is sworn in unless they confirm that. | That a custodian also confirms the reading or sealing of their card while nobody holds it. That names count as one person if they differ only in capitals, spaces, invisible characters or the form of a letter, apostrophe or hyphen. That the boxes that were marked are the names that are recorded. |

These are proved of the script and its detours:

- **It never asks for a step that the ledger refuses.** Its next step is accepted once that has its confirmations and any number that it needs, which for a new bag is an unused one. The exception is "Find a deputy", which waits. So looking ahead never meets a refusal.
- **No bag is cut open or handed over unread.** Its number was read, and was right, since the last recess.
- **At the wipe and at the close, each of the plan's shares has a card of its own.** Each card was written since the key was last made, is in a bag, and isn't struck. Each has had its seal read since the last recess, unless it's out of the room. The close only comes after a wipe, and with the equipment bagged and off the table.
- **A wrong seal strikes an item for good,** and so does carrying a card off before the wipe. Until all that's struck is out of use, and is in the evidence box or out of the room, no bag is opened, no key is made or written, and the ceremony can't close. That goes for a struck card that's brought back, too.
- **A written card, or the equipment that's making the key, is only replaced once that key is void.** A share is only written while a key has been made, and not voided or wiped since.
- **Everything in the room is in a bag** when someone is sworn in, a card is handed over, a recess is taken or the ceremony is called off.

It's also proved that a ceremony's log only grows, that a refused event changes nothing, that adding to a record only appends an event that the rules have just accepted, and that playing one back skips nothing. What's saved is only added to or removed if it's the record that the tab names. The stand-in cast is proved to offer no confirmation for a real ceremony, and the planner to keep the threshold and the number of witnesses that were chosen. The page is proved to ask before it puts a ceremony away, and to have started a download of that very record if it's a real one. Given an item's place and seal at each moment, the stays in its chart are proved to match them, with no gap or overlap.

All the rest is only tested:

- **Random ceremonies** have random casts, equipment, spares and mishaps, also inside detours. An observer who keeps their own notes checks each against the decisions below. These tests are what show that a ceremony comes to an end, that a departure brings in a deputy, that each card ends with its custodian, that nothing is voided or called off needlessly, and that choosing a step never looks up an item that isn't there. They also check each step's words, the warning before each mishap, and every history at every moment, with what's out of the room or struck.
- **Older records.** Five files in site/src/rules/old_records have to go on opening, and a fingerprint of a thousand random ceremonies changes if their order of steps does. A change to a detour that's rarer than that could still get by. The compiler checks the saved types against saved/.
- **The page** is tested for saving each step that the rules accept, a second tab, one that has fallen behind, the planner, and the chart, tables, dates and CSV.

A plan, and each event of a record that's opened, is checked at run time. The proofs say what follows once those checks have passed.

## What was decided where the brief is silent

Check these against your own election's procedures.

- **A custodian leaves.** Everything that's exposed is sealed. A deputy is sworn in, and takes the bag once its seal has been read on the table. With no deputy, another custodian takes it if they'd still be short of the threshold. Otherwise the ceremony waits for someone to arrive.
- **A seal is wrong.** The chair is asked to have it read again. If it's still wrong, the bag goes unopened into the evidence box, and a spare takes its place. With no spare, the ceremony is called off. A deputy only comes in if the bag was in a custodian's keeping, or the spare would be one card too many for them.
- **A card leaves the room before the machine is wiped.** It's struck and replaced in the same way, and so is its custodian. After the wipe, a custodian may take their card home.
- **Something that had a part in the key is struck.** The key is void, and every card is written again. A card that has gone home is struck then too, but its custodian doesn't stand down.
- **A witness leaves.** That's announced. While there are too few, nothing can be ticked, not even a step that seals something.
- **A recess** seals everything, and the seals of all that's in use are read again afterward, apart from equipment that's finished with.
- **The safe, the table and the evidence box count as containers.** The chair bags and fetches things in full view, and is never recorded as holding one. The chair can't be replaced.
- **A seal's number** has up to 12 digits, and no letters.

## What it can't do

It takes the chair's word for who confirmed a step, so the signed minutes are the evidence. A record that's opened is played back through the rules, and refused if it breaks one, but it isn't signed, so an edit that keeps the rules goes unnoticed. A record doesn't keep the words that were read, so its minutes are printed in the current version's. Only the browser that put a ceremony away knows its broken seals, until its storage is cleared, and the plan in a record that's opened isn't checked against them. So practice with **Rehearse it first**, which retires nothing. A rehearsal's minutes say that it's one, but its CSV doesn't. One person under two different names, or with a look-alike letter from another alphabet, counts as two.

## The code

In site/src, rules/ has the ledger, the steps and the detours, words/ turns those into sentences and histories, and views/ draws them. session.stet keeps the record, by the rules in rules/saved.stet. Begin with rules/ledger.stet and rules/script.stet. What's proved of the script is in rules/promises.stet and the claims in rules/ceremony.stet, and rules/soundness.stet has the facts that those proofs rest on.

The page uses Stet's look, data table, dialogs, tabs, menus, toasts, tooltips, avatars, icons and file button. It leaves out these:

- **shortcuts and undo,** since a confirmation should be deliberate, and taking back a step would free a broken seal's number.
- **combobox,** since each list of people is short enough to show whole.
- **panes, tree_view and zoomable,** since the columns have to stack on a phone, nothing in the list of steps folds or is picked, and the chart only needs to scroll sideways.
