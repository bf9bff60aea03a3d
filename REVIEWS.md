# Reviews

## 2027-01-08, of 7397af1

I played the page in Chromium by mouse, keys and emulated touch, from 320 to 2560 px wide. I tried
the ticket's cases 1 to 5, adding twice, the slider, Replay, Open, Compare, mangled links, eight
damaged logbooks, full storage, two tabs and a killed browser. I also ran all 265,716 dives natively,
and checked their totals and advice. Every dive ended with its food accounted for, and I found no
fault in a dive's rules or in adding a member. I tried no other browser, real phone or screen reader.

### Bugs, worst first

1. **After one failed save, a tab can go on listing new dives without ever saving them.**
   - Input: in Monterey Canyon, finish SSF. Fill the site's local storage, finish SFO, and dismiss
     "Your changes couldn't be saved on this device." Free the storage. In a second tab finish F,
     and close it. In the first tab finish SFOF, SFOFF and SFOFFF, and then reload.
   - Right: those three are kept, since there was room and "finished dives are kept in the browser's
     logbook". At the least, the page says that it couldn't save them.
   - Seen: each is listed with no warning, while the other tab's F never appears. After the reload
     only SSF and F are left, and the record has fallen from 61 m to 43 m. Without the second tab,
     every dive is kept.
2. **One wrong letter in the saved logbook empties it, with no warning.**
   - Input: log SFO and F, change `"entries"` to `"entriez"` in the stored text, and reload.
   - Right: both dives are whole, so they're listed, and the Logbook tab warns of damage. It does
     that for text that's cut short, or that lacks the name altogether.
   - Seen: "No dive has ended here yet." The next dive is saved as the only entry. The old text is
     left under `logbook.replaced`, and not the `logbook.unread` that README.md names.
3. **On a touch phone, the page is wider than the screen.**
   - Input: open the page 390, 375 or 360 px wide, with a touch screen.
   - Right: it fits, as it does at 390 and 360 px with a mouse.
   - Seen: it's 406 px wide and pans sideways. The choice of sea runs off the edge, and at 360 px its
     last button reads "Ningaloo D". The exact width will depend on the phone's font.
4. **A wide window cuts off the ship's masts.**
   - Input: finish FFO in the Gulf Stream, in a window of 2560 by 950, 1920 by 800 or 1920 by 700.
   - Right: README.md says that the landmark is "whole and to scale".
   - Seen: Challenger's masts run off the top of the picture. At 2560 by 950 and 1920 by 700, so do
     its top sails. It's whole at 1366 by 650.
5. **A replay says that time is hurrying when it isn't.**
   - Input: finish S in Monterey Canyon, slide to beat 400 and press Replay.
   - Right: a replay always runs at ten beats a second, so it shouldn't say otherwise.
   - Seen: "Too little food to bud. Time hurries on…", while 30 beats pass in three seconds.

### For the owner to decide

- **The ticket says that the three buttons work in a pause, but they seldom do.** Pause SFO three
  seconds after its release, at 9 m, and all three are dimmed. This is README.md's open question.
- **A killed browser can lose more than "the latest dive".** I finished four dives about four
  seconds apart, killed Chromium and lost the last two. Stet's guide says up to a minute of saves.
- **Two tabs that finish in the same instant lose one dive,** as README.md warns. With the clicks
  timed by a script, it happened six times in six. A player is unlikely to manage it.
- **The advice can mislead where its claims stop.** SSFOSSFFSO in Monterey Canyon "wastes little",
  above a report in which 418 of 967 krill got away. SFSSFOSSO in the Gulf Stream is told "Food had
  to cross 2 members with no feeder among them. Try a shorter gap", though the founders alone have
  such a gap. 180 orders are told that.

## 2027-01-08, a second look, of c0ca675

The code is the same, so the bugs above are still open. In Chromium I tried what that review left
out: the ticket's cases 6 and 7, editing and dragging by finger, the lens, tablets, a phone on its
side, large text, high contrast, Back, blocked and cleared storage, copying a link, and logbooks of
up to 3,000 dives. I played 648 dives on the page, with 1,291 members added in pauses. No addition
changed the figures shown or the logbook, and each dive ended as the native build's does. In 5,000
random actions, the order, slider, lit member, report and logbook stayed in step. I found no wrong
score, lost dive or panic. Touch was emulated, and I tried no other browser or screen reader.

### Bugs, worst first

1. **On a phone, a second tap on "+ Swimmer" removes the swimmer that the first one added.**
   - Input: on a touch screen 390 px wide, open `?order=SSFOF`. Tap the middle of "+ Swimmer" twice,
     in the same spot, about half a second apart.
   - Right: SSFOFSS, since each tap on that button adds a swimmer.
   - Seen: SSFOFS, and then SSFOF. The sixth member starts a new row, the buttons drop 77 px, and
     its × is now under the finger. From an empty order, seven such taps leave five swimmers. It's
     the same at 412 and 430 px, and at 360 px for the ninth member. A second tap on "+ Feeder" or
     "+ Float" does nothing. Adding the sixth member in a pause moves Resume as far.
2. **During a dive, pointing at a low-hanging feeder doesn't show it.**
   - Input: in a window of 1366 by 768, release F in Monterey Canyon, and slide back to beat 50.
     Point at the bright middle of each of the last three feeders, such as x 673, y 323.
   - Right: README.md says "Point at a member … to magnify it and read its account".
   - Seen: no lens and no account for those three. The feeders ahead of them work, and so does the
     stem just above them. Once the dive is finished, the same three spots work at the same beat.

### For the owner to decide

- **On a small phone you can't watch the colony and reach Pause.** With 390 by 664 px to show the
  page in, and ten members, scrolling down to Release puts the length and most of the chain off the
  top, and the dive then starts out of sight.
- **A scroll that starts on the slider moves it.** On a phone it lies between the picture and the
  buttons. Scrolling from there up to the picture paused SFO, and took it from beat 31 to beat 9.
- **A cleared order comes back as SFO after a reload,** though README.md says that a reload brings
  the order back. A test expects this, since it counts `?order=` as a mangled link.
- **With the browser's text at 24 px, the final picture's colony runs into the gauges.** Finish
  SSSSSSSSFF at 1440 by 900, and the head's float lies across "To outgrow". The lost piece, which
  README.md says is clear of text, was clear in the dives that I tried.
- **In a light high-contrast theme, looking back loses its marks.** A finished dive has no lit
  member, and the chart's mark for the beat shown can't be seen.
- **The advice can ask for what isn't allowed.** SSFOFFSSSF in Monterey Canyon is told "Try adding
  or moving just one member", though it already has ten.
