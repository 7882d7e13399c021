# Reviews

## 2027-01-08, of e39145e

Two bugs were found. Neither loses data or breaks one of the brief's four rules.

### What was tried

The built page was worked in Chromium, with rehearsals and real ceremonies:

- Odd seals (1e5, -5, 0041170, 16 digits) and names (commas, quotes, markup, a formula, Arabic and Hebrew), through a reload, the minutes and the CSV. Used numbers in other spellings.
- Cards carried off, left behind and brought back, before and after the wipe. A tear after a recess and during a hold, too few witnesses, and two tabs ticking at once.
- All eleven older records, a file cut short, edited files, damaged storage, and putting a ceremony away, canceling that and opening an earlier copy.
- Printing to PDF, also in dark mode, and a screen 390 pixels wide. A history of 123 rows prints whole, though the screen only draws those in view.
- A plan of 100 custodians, in which no press took a second.

### Bugs

**1. The chair declares that every card is sealed and accounted for, after one was carried off with no bag.**

- Input: in the rehearsal, tick until "Seal Card 2" is next. Press "Someone left", and choose Ben Lindqvist and "Taken out of the room". Tick until "Return to the script" is next, call a recess, and tick to the end.
- Right answer: words that are true, since witnesses confirm them and sign the minutes. Card 2 was written, left with no bag, and never came back. For a card that's reported missing, the page already narrows both sentences.
- What it did: "Take the recess" says "Everything is under seal". "Wipe the Key machine" says "Every card is sealed and accounted for." The minutes have both, above a table that gives Card 2 as "With Ben Lindqvist, out of the room" and "Not in a bag". The key was rightly voided and made again.

**2. The custody chart shows a bag's number in the wrong order, beside a name in Arabic or Hebrew.**

- Input: plan a ceremony whose first two custodians are "محمد عبد الله" and "דוד לוי". Seal Card 1 in "004-1170" and Card 2 in "4658 4614", finish, and open Custody in a wide window.
- Right answer: 004-1170 and 4658 4614. README.md says that a bag's number is written the same way wherever it's shown whole.
- What it did: the bars show 1170-004 and 4614 4658, whole, and those are different numbers. The history below is right. It only shows in a picture of the page, since the bar's text is in the right order.

### For the owner to decide

Each of these was seen. They follow README.md or aren't ruled out by it, but could hurt.

1. **Should a card that went home and came back be read again?** After the wipe, have Amara Okafor leave with Card 1 and return. The ceremony closes and names her bag, which nobody has read since it left the room. A recess would have had it read.
2. **Should a wrong reading that's another bag's number raise an alarm?** Card 3 was read as the spare card's number. That spare was then brought in, matched, opened and written, with no word that two bags had shown one number. Nor is anything said when the wrong reading is a seal that was already broken.
3. **Should a wrong seal's numbers be barred?** Putting the ceremony away bars neither the number on record nor the one that was read. The number on record stays in the planner for the next ceremony, though that bag may have been cut off. A bag that's only found damaged is barred.
4. **Should opening an earlier copy of a ceremony bring a warning?** One was put away after a wrong seal on Card 3, and then a download from before that was opened in the same browser. It carried on with no warning: Card 3 could be read as right, and a seal that the browser had barred was back on the spare card. Every download is named ceremony-record.json, so copies are easy to mix up, also when the page asks the chair to see that this file has been saved.
5. **Should the barred numbers outlive a damaged save?** With the saved text cut short, the notice only says that the ceremony will be replaced. Starting a rehearsal then emptied the list of barred numbers too.
6. **Should sealing or a call-off be possible with too few witnesses?** If two of the three leave at "Take Card 1 out", nothing can be ticked, and the machine stays open with the key and a card in it.
7. **May the table hold enough cards to open the count?** If three custodians leave their cards after the wipe, three good shares of a 3-of-4 key lie on it in their bags. The chair's handling of bags isn't counted.
8. **Is a report needed for a card that's taken from the machine?** While it's in there, only "It doesn't work" is offered, and its custodian can't be recorded as leaving with it.
9. **Is it enough that names and files are taken on trust?** "Сhen Wei" with a Cyrillic С is accepted as a new deputy beside Chen Wei. A file with a stranger added to a step opens, and its minutes say that the stranger confirmed it. A number that's hidden for its check can be seen under Minutes.

### What's called proved

Three slips were planted in a copy, and each left all 223 claims proved: a right reading in another spelling was announced as wrong and struck, Card 1 began in a bag that wasn't the plan's, and the downloaded record had only the plan. README.md now says that these are only tested.
