# Witnessed Ceremony Script

A read-aloud script for an election key ceremony. It leads the chair one spoken step at a time, follows every sealed bag, card and custodian, and writes the detour when something goes wrong. It has no server, and never sees a key. It's written in Stet, whose pages are experimental.

    stet run --watch    # serves it at http://127.0.0.1:8080, with Node 22.15 or later
    stet test           # some of the page tests need Chromium
    stet prove
    stet release        # writes the site to site/dist

## Using it

**Try a rehearsal** with a made-up cast, which can play itself, or **plan a ceremony** with your own people and seal numbers. Read each step aloud, type any number that's read from a bag, mark who confirms it, and tick it. If something happens, say so with the buttons below the step. There's no undo, so you see each detour before it goes on the record.

**Custody** has the history of every card, piece of equipment and bag, and **Minutes** has the proceedings to print and sign. The ceremony is saved in the browser, and a second tab follows along. The ⋯ menu downloads its record, which another browser can open.

## The rules, and what's proved

| Rule | Proved | Only tested |
|-|-|-|
| Every object has exactly one holder or container. | A card or piece of equipment has one place, by its type, and no event adds or loses one. A bag is round one item or has been cut open, never both. Only a bare card can be inside something, and that's open equipment on the table. | That each step moves the object that its words name, and that the room is drawn to match. |
| No step gives one person enough cards to act alone. | Nobody holds as many cards as the plan's threshold, or has held that many one after another. Blank and struck cards count too. | That the script finds someone who may take a card, or else waits. |
| A broken seal's number is never reused. | A number that comes off an item is listed as broken, stays listed, and is never on a bag again in that ceremony. | That "0042" and "4-2" are read as 42. |
| A step can't be ticked without its witnesses. | Each ticked step was confirmed by the plan's number of witnesses, who were in the room, and by any custodian that the step asks for. | That it asks for the right custodian, and that no two people share a name. |

It's also proved that a ceremony's log only grows, that a refused event changes nothing, and that the stand-in cast never confirms a step of a real ceremony. Given an item's state at each moment, the stays that make up its history are proved to match it, with no gap or overlap. Collecting those states, the bags' histories, and the chart, tables and CSV are only tested.

The order of the steps, the detours, the words, saving and all that's drawn are only tested. One test plays ceremonies with random mishaps, also inside detours, and checks that each reaches a safe end.

## What was decided where the brief is silent

Check these against your own election's procedures.

- **A custodian leaves.** Everything that's exposed is sealed. A deputy is sworn in, checks the bag and takes it. With no deputy, another custodian takes it if they'd still be short of the threshold. Otherwise the ceremony waits for someone to arrive.
- **A seal is wrong.** The chair is asked to have it read again. If it's still wrong, the bag goes unopened into the evidence box, and a spare takes its place. With no spare, the ceremony is called off. A deputy only comes in if the bag was in a custodian's keeping, or the spare would be one card too many for them.
- **A card leaves the room before the machine is wiped.** It's struck and replaced in the same way, and so is its custodian. After the wipe, a custodian may take their card home.
- **Something that had a part in the key is struck.** The key is void, and every card is written again.
- **A witness leaves.** That's announced. While there are too few, nothing can be ticked, not even a step that seals something.
- **A recess** seals everything, and the seals of all that's in use are read again afterward, apart from equipment that's finished with.
- **The safe, the table and the evidence box count as containers.** The chair bags and fetches things in full view, and is never recorded as holding one. The chair can't be replaced.
- **A seal's number** has up to 12 digits, and no letters.

## What it can't do

It takes the chair's word for who confirmed a step, so the signed minutes are the evidence. A record that's opened is played back through the rules, and refused if it breaks one, but it isn't signed, so an edit that keeps the rules goes unnoticed. It doesn't remember seals from earlier ceremonies, though putting one away clears its broken seals from the planner.

## The code

In site/src, rules/ has the ledger, the steps and the detours, words/ turns those into sentences and histories, and views/ draws them. session.stet keeps the record. Begin with rules/ledger.stet and rules/script.stet.

The page uses Stet's look, data table, dialogs, tabs, menus, toasts, tooltips, avatars, icons and file button. It leaves out these:

- **shortcuts and undo,** since a confirmation should be deliberate, and taking back a step would free a broken seal's number.
- **combobox,** since each list of people is short enough to show whole.
- **panes, tree_view and zoomable,** since the columns have to stack on a phone, nothing in the list of steps folds or is picked, and the chart only needs to scroll sideways.
