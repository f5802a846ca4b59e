# Reviews

## 8 January 2027, at 9c32ef2

**No bug was found.**

### What was tried

- **Sixty seasons by a random adviser,** in monsoons from 1 to 9999. She approved, overruled, asked, silenced, trusted and sent workers, at dawn and at noon. The brief's rules and every dry spell were checked at each step, and the replay and the review's totals at the end.
- **In Chromium:** double clicks, a held Enter, shortcuts behind a dialog and a menu, a correction confirmed after another tab ended the day, a save cut short, full storage, odd monsoon numbers, every gauge silenced, and screens of 320 and 375 px.
- **A very long season,** with over 8,000 messages and 414 questions. It opened in about a second, and each click took less than that.

### For the owner to decide

README.md allows each of these, but each could mislead an adviser. The worst is first. All start from a fresh monsoon 254.

1. **A dry spell still counts a gauge's zeros after a worker finds it clogged.** Skip three weeks, to 26 July. Mogri shows "34 days", and its gauge is "Reporting". Send a worker, who says that it was clogged. It then reads "Dry spell: ≈ 34 days. Last rainy day: 21 Jun, 8 mm.", though the real spell is 9 days. Only the last week's readings are set aside, and she has no way to set aside the rest. Should a gauge that's found wrong lose more, or should such a spell carry a warning?
2. **One day with no gauge in reach wipes out a dry spell.** Belkhed shows "≈ 7 days" on 11 August. That day no gauge near it reports, so on 12 August it shows "0 days?" in the palest shade, with "Last rainy day: 11 Aug, 5 mm assumed". The real spell is 9 days. The count doesn't recover when the gauges do, so a dry village is shaded like one that has just had rain. Should it have a shade of its own, as on the Rain layer?
3. **A gauge that reads too high ends a spell too.** On 17 August, Kusmur shows "0 days" and "Last rainy day: 16 Aug, 16 mm.", though the real spell is 13 days. The gauge has a "!", but the spell has no mark. Should it?
4. **Assumed rain can move an estimate that has no "?".** Send no messages. Silence Ambodi and Jambhli on 15 August. On the 16th, trust both and send a worker to Ambodi. On the 17th, Sunita Pawar's card says "0 of 60 mm", and "Rests on 1 day of the village's own gauge." Without the silences it says 24 mm. The difference is a guess, from assumed rain, at whether she watered. Should that be marked, as it is for borrowed rain?
5. **A "wait" that's too late is offered with no warning.** Send no messages until noon on 12 July. Ganesh Kamble's card offers "Say wait", and then shows it as sent. But he pumped from habit at 07:00, and replies that night "I gave it about 30 mm." Should the card say that his usual hours have passed?

## 8 January 2027, a second review, at de37620

**Two bugs were found.** Both were seen in the built page, in Chromium.

### Bugs

1. **The warning before noon misses a "wait" for forecast rain, and the farmer pumps.**
   - **Input.** In a fresh monsoon 254, approve all and end the day twice, to 7 July. Anil Gaikwad of Borvel "usually waters today", his power comes on at 07:00, and his draft is "wait, don't irrigate today. Good rain is forecast." Send a worker to Palsodi, approve every draft but his, and press "Wait for noon".
   - **The right answer** is a warning about 1 draft. README.md says "A message changes a farmer's plan only if it comes before the pump starts, so the desk warns of drafts that can't wait for noon." A "wait" whose reason is enough water does get that warning.
   - **What it did.** It went to noon with no warning, and still offered the same draft. Approved then, it did nothing, and he replied "I gave it about 30 mm." On 12 July the review has 5 wasted waterings. It has 4 if his draft goes at 06:00.
   - **The warning's count is short too.** With nothing approved on 7 July, it says "5 drafts", and there are 6. In monsoon 280, skip a week and approve six more days, to 18 July. With a worker out and nothing approved, there's no warning at all, and Sunita Jadhav pumps.
   - **How often.** With every draft approved, each of monsoons 240 to 289 has such drafts, 257 in all. For 199 of them, the farmer pumps if it goes at noon, and doesn't if it goes at 06:00.
2. **On a phone, a village opens with its name and gauge scrolled out of sight.**
   - **Input.** On a touch screen of 390 × 844, open a fresh monsoon 254. Without scrolling, tap Ambodi on the map.
   - **The right answer** is the top of its panel, as on a wider screen. That has the village's name, power hours, gauge, rain and dry spell, which are what she opens a village marked "!" to see.
   - **What it did.** It jumped past all of those, to Sunita Pawar's card and her "Approve" button. Nothing on the screen says which village is open, and she has to know to scroll up. The name was out of sight for all forty villages. It also happens at 375 × 667, and sideways at 844 × 390. With the phone upright, it doesn't if she first scrolls down to the map's lower part.

### For the owner to decide

Each starts from a fresh monsoon 254.

1. **A worker can vouch for a gauge whose last week was wrong.** Skip five weeks, to 9 August. Ranjni's gauge says "Reading too high?", and rightly, since it was loose until 7 August. Send a worker, who says "the gauge was sound". It turns to "Reporting" and leaves the gauges to check, and the desk goes on using its false readings, such as 21 mm on 7 August. The season's review then says of it "and no worker went". Should a visit clear the doubt about earlier readings?
2. **The desk itself drafts "irrigate" at noon for a farmer who has already pumped.** This goes with the first review's fifth point. Skip a week, send a worker to Palsodi, and go on to noon with nothing approved. Sunita Pawar's row no longer says "usually waters today", and her draft is "irrigate today, 12:00–13:00". She pumped from habit at 07:00, and the message changes nothing. Should the row say that her usual hours have passed?

### What else was tried

- **Drafts sent at dawn against the same drafts at noon,** in fifty monsoons, and gauges whose faults end by themselves, in one.
- **The tables:** searching, sorting, hiding columns, a filter left on overnight, and typing the shortcuts' letters in a search box.
- **The map:** opening each village, zooming and dragging, and a double tap on each, which sent nothing.
- **Dark mode and forced colours.** With forced colours the map's key loses its swatches, but each village still has its figure.

Only Chromium was tried, and its touch screen was emulated.
