# Reviews

## 8 January 2027, at 9c32ef2

**No bug was found.**

### What was tried

- **Sixty seasons by a random adviser,** in monsoons from 1 to 9999. She approved, overruled, asked, silenced, trusted and sent workers, at dawn and at noon. The brief's rules and every dry spell were checked at each step, and the replay and the review's totals at the end.
- **In Chromium:** double clicks, a held Enter, shortcuts behind a dialog and a menu, a correction confirmed after another tab ended the day, a save cut short, full storage, odd monsoon numbers, every gauge silenced, and screens of 320 and 375 px.
- **A very long season,** with over 8,000 messages and 414 questions. It opened in about a second, and each click took less than that.

### For the owner to decide

README.md allows each of these, but each could mislead an adviser. The worst is first. All start from a fresh monsoon 254.

1. **A dry spell still counts a gauge's zeros after a worker finds it clogged.** Skip three weeks, to 26 July. Mogri shows "34 days", and its gauge is "Reporting". Send a worker, who says that it was clogged. It then reads "Dry spell: ≈ 34 days. Last rainy day: 21 Jun, 8 mm.", though the real spell is 9 days. Only the last week's readings are set aside, and she has no way to set aside the rest. Should a gauge that's found wrong lose more, or should such a spell carry a warning?
2. **One day with no gauge in reach wipes out a dry spell.** Belkhed shows "≈ 7 days" on 11 August. That day no gauge near it reports, so on 12 August it shows "0 days?" in the palest shade, with "Last rainy day: 11 Aug, 5 mm assumed". The real spell is 9 days. The count doesn't recover when the gauges do, so a dry village is shaded like one that has just had rain. Should it have a shade of its own, as on the Rain layer?
3. **A gauge that reads too high ends a spell too.** On 17 August, Kusmur shows "0 days" and "Last rainy day: 16 Aug, 16 mm.", though the real spell is 13 days. The gauge has a "!", but the spell has no mark. Should it?
4. **Assumed rain can move an estimate that has no "?".** Send no messages. Silence Ambodi and Jambhli on 15 August. On the 16th, trust both and send a worker to Ambodi. On the 17th, Sunita Pawar's card says "0 of 60 mm", and "Rests on 1 day of the village's own gauge." Without the silences it says 24 mm. The difference is a guess, from assumed rain, at whether she watered. Should that be marked, as it is for borrowed rain?
5. **A "wait" that's too late is offered with no warning.** Send no messages until noon on 12 July. Ganesh Kamble's card offers "Say wait", and then shows it as sent. But he pumped from habit at 07:00, and replies that night "I gave it about 30 mm." Should the card say that his usual hours have passed?
