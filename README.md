# The Lion's Back Legs

A lion dance on high poles, drawn on a 2D canvas. You are the head, and a computer partner finds footing for the back half. Cross one of three courses, or one that you've built, and take the lettuce before the 90 seconds of music end. A replay then shows both dancers inside the costume.

    stet run --watch       # serves the page, with Node 22.15 or later
    stet test --scripts    # needs Chromium
    stet prove

It's written in Stet, whose pages are experimental. This one has only been tried in Chromium.

## How to dance

| To | Keys | Pointer or finger |
|-|-|-|
| Aim at a pole | Arrows | Point at it |
| Leap | Space | Press the pole, or Leap |
| Blink, peer, hesitate | A, S, D | Their buttons |
| Ask for a lift | F | Lift |
| Pause, and read the guide | Esc | The pause button |

- **The arrows** can pick every pole within reach. Where a built course has one that they would pass by, left and right stop at each column.
- **A key** that types a Latin letter goes by its letter. One that types another alphabet's letter goes by its place on a US keyboard.
- **Aim.** White is your pole, green is the one that your partner will take, and a red cross means that they'd have none. If you leap anyway, they hold you back. Nobody falls. Space and Leap go to the white pole. A mouse that has pressed a pole goes on aiming from where it rests.
- **A press on one pole never sends the head to another.** A press on a plate, a post or its foot means that pole, or the one drawn in front where two overlap. Any other press means the pole whose top is nearest, reachable or not, within 0.75 m in the picture. Further off, it does nothing. If the head can't reach the pole, or it's the partner's, nothing moves or is lost, and the advice says why until you next aim or move.
- **A press does one thing at most,** and only to what was under it when it began. It never works a button that appears while the finger is down.
- **A double click** on whatever starts or resumes a dance makes no move, even over a pole or Leap. A press is its second half if the browser says so, or if it comes within half a second at the same spot, which for a finger is within 40 pixels.
- **Trust.** A leap within a fifth of a beat of the drum earns 1, unless it turns by more than 60°, and a leap off the beat loses 1. A stride needs 2, a lift 4 and a great leap 6. The last two spend 3. Leaping on the spot earns trust too, but no applause.
- **A move that's pressed before the last one ends** waits for it if that has 0.18 s or less to go, and is otherwise dropped. But while the music plays, a player who leaps steadily never has a leap on the next beat ignored. If the last move was a steady leap, one that's pressed within a fifth of a beat of any later drumbeat is made. It starts at the landing, and is judged by when it was pressed.
- **Your partner** lines up behind you while you keep a rhythm. If you break it, or stand still for two beats, they feel for your last footprints instead.
- **The crowd** cheers leaps onto new ground, red envelopes, gestures and lifts. A gesture or a lift is stale until you've gone 3.2 m further. A glowing gesture is worth triple. Each fresh gesture builds suspense, which multiplies the next long leap or lift by up to 4, and is lost if you miss the beat or are held back.
- **The lettuce** takes a lift from the last pole, and earns the first star. Applause earns the other two. The browser keeps your best winning applause and stars on each course, from the moment of the lift, and whether the sound is on.
- **On a sideways phone** the trust gauge moves to the right, so that from the last pole the lettuce and the lion are in full view. There, and in any wide window up to 720 pixels high, the advice is above the poles, beside the lion. So with the lion at rest, the named pole's plate, ring and label, and the aimed pole's plate, are on the screen and clear of the advice, the gauges and the buttons, in any lane and at any height. "Limits" gives the windows that are too small or too narrow for that.
- **If a save fails,** as when the browser's storage is full, a notice says so until it's dismissed. It covers none of the dance's buttons, gauges or advice, nor the replay's controls or card.
- **Sound delay,** in the guide, is for headphones that play the drum late. The game can't measure the delay itself, so the guide can play a steady drum beside a closing ring, with the dance still paused, for you to set it by ear. It runs from 0 to 400 ms in steps of 10, is at first 0, and is kept by the browser. The band plays that much earlier, in the replay too, and nothing else changes. A note that can't be that early, such as the first drumbeat or one that answers a press, plays as soon as it can. None is lost or doubled, unless the browser keeps the sound asleep for over 0.3 s.
- **For one second after a dance or a trial gives way to its replay,** a tap or a click that begins then does nothing, since you may still be keeping the beat. Keys work at once, and so does everything in "Watch it".
- **The judges' card** can be put away in any replay, and brought back. Each replay opens with it showing.

## Building a course

"Build a course" starts afresh or from a copy of any course. The first screen lists the built courses, and pressing one opens it in the builder, where it can be danced, tried from any pole, watched and shared. The three old courses can't be edited or deleted, and keep their own advice, marks and records.

| To | Keys, in the plan | Pointer or finger |
|-|-|-|
| Go to a spot | Arrows, Home, End, Page Up, Page Down | Scroll the plan |
| Put a pole there, or change its height | 0 to 9 | Choose a height, and press the spot |
| Add or remove an envelope | E | Choose Envelope, and press the pole |
| Remove a pole | Delete, Backspace or a dot | Choose Erase, and press the pole |
| Start a trial on a pole | T | Choose Try from here, and press the pole |
| Undo, redo | Ctrl Z, Ctrl Shift Z | Their buttons |

- **A course** has a name, a drum, and three lanes of 60 columns, with poles of height 0 to 9. The partner starts on the first middle pole and the head on the second, and the lettuce hangs over the last. The slow, medium and fast drums bring the beat, sky and lion of Temple, Harbor and Moon.
- **A name** has 1 to 24 Unicode code points, which can't all be spaces. While the field holds anything else, the course keeps its last good name.
- **The verdict** comes within a second of an edit, and editing never waits for it. Only a ready course can be danced, tried, watched or shared, and it may have dead ends. Otherwise the builder explains the first of these faults, and marks its poles.
  1. There are fewer than three middle poles. Those that there are get the mark.
  2. The starting poles are over 2 m apart, differ by over 0.8 m in height, or hold an envelope.
  3. A side pole is in the lettuce's column or beyond.
  4. The rules leave no way to the lettuce, even with rests, lifts and leaps off the beat. The furthest poles that the head can land on get the mark.
  5. There's a way, but the game can't dance it before the music ends. The game begins on the second drumbeat, moves only on the beat, and lets each move end before the next. The pole that it's on when the music ends gets the mark.
- **The plan stays where it is** on the screen, however the page is scrolled. No edit, verdict or refusal moves it, though the keys scroll to their spot. So at the foot of the page, a shorter verdict leaves a gap until you scroll up.
- **The advice,** followed on the beat from the start, wins any ready course. It names a pole, and marks it on the stage in violet and white, where Space would go astray: into a balk, a dead end, or somewhere that the quickest way has to come back from. It may also ask for a rest or a lift, since those change which pole the partner takes, and for a leap off the beat if you've strayed to where nothing else works. On a course that's short of time it leaves out the gestures, and if that isn't enough, it keeps to the quickest way.
- **The lion is stuck** exactly when the rules leave no way to the lettuce, however much music is left. The advice then says so, whatever is pressed, and offers Start over.
- **The marks** come from two dances that the game makes. Following the advice earns the second star, and the third mark is higher. It takes more than the advice earns, wherever the game finds a better dance. "Watch it" replays the game's three-star dance, and sets no record. Its dancers are labeled "Head" and "Partner", where your own replay says "You".
- **The browser keeps** up to 20 built courses, ready or not, as of their last edit. A 21st is refused, and deleting asks first.
- **A best** is cleared by changing a pole, an envelope or the drum, and Undo brings it back. Renaming keeps it, and a copy starts with none.
- **Undo and Redo** cover every edit of a course until the page is reloaded, or another tab edits that course. A spell of typing in the name is one edit.
- **A link** from "Share" holds the name, the drum and the plan, and no best. Opening it shows the course, and saves nothing until you keep it. That never replaces a course, or adds one whose name, drum and plan are all the same as another's. A link that's cut short, or holds no ready course, is refused with a reason.

## Trying a course from a pole

A trial is a dance that starts on the pole you choose. It never changes the course, its best, its marks or its link, and leaves nothing to undo.

- **The head** starts on that pole, and **the partner** on the nearest pole in an earlier column, measured along the ground. Far wins a tie with near.
- **It begins** with no trust, no applause and all of the music. Only ground beyond the head's pole is new, and an envelope on that pole is already taken. One on the partner's pole isn't.
- **It can't start** on an empty spot, on a course that isn't ready, where no pole is in an earlier column, or where the nearest is over 2 m away or differs by over 0.8 m in height. The partner never takes a further pole instead. The builder says why, until you go to another spot or change the plan or the drum.
- **It can start** where the lion is stuck, and where no dance from the course's own start could get to. If an edit's verdict hasn't come yet, the trial works it out first.
- **The advice** goes by the way from the trial's own start, so it only leaves out the gestures if the trial itself is short of time.
- **The judges' card** gives the applause, says that this was a trial, and has no stars or marks.
- **Start over and Dance again** repeat the trial. Back to the builder puts that pole in view, with the focus on it.

## Limits

- On the old courses, the dancers may cross in the air in three rare, sharp great leaps that swap their lanes, such as on Moon Ladder when the head goes from middle 21 to middle 25 with the partner on far 22. They may cross on built courses too, even on the game's advice. They never share a pole.
- Saved courses that were damaged outside the game get no warning. If they can't be read, the first screen lists none.
- The fifth fault errs on the safe side. A course that could only be won with a leap off the beat, or by not letting moves end, gets it too. No course of the first kind has been found.
- The third mark is just what the advice earns on a course where the game finds no better dance, such as one with no time to spare.
- Keeping every named or aimed pole in full view takes a window of at least 640 by 360 that's 16:9 or wider. In a smaller one, such as 568 by 320, the advice can cover a high far pole, and the buttons a low near pole's label. In a narrower one, a pole four columns from the head, or its label, can be cut off. One that's narrower than 3:2 and under 720 pixels high can also have the advice over a low near pole.
- On an upright phone, a pole four columns behind the head is off the screen, so only the keys can steer to it.
- The page stands still while a trial is worked out, and the music starts afterwards. On the fullest course that took 0.05 s, or 0.2 s from a pole that the course doesn't lead to, and 0.4 s if the verdict hadn't come either.
- A square window of 320 pixels is too small for the gauges and the advice.

## The rules that it keeps

These are proved, in site/src/rules, for every course, whether it's old, built or from a link, and in a trial too. A show is one whole dance. The claims have their own copy of each distance and each amount of trust, mostly in terms.stet, so changing a constant in the code can't loosen one of those limits.

- **The partner chooses only a free pole within reach** (partner.stet, leap.stet, show.stet). The brief doesn't define those words. Here a pole is free unless the head is landing on it. It's within reach if it's within 2 m of the partner, or 3.3 m with a trust of 6 or more, it's within 2 m of the head's landing, and it isn't beyond that landing in the direction of the leap, if the head moves. Those distances are along the ground, and each allows 0.8 m in height.
- **The partner signals exactly when there's no such pole** for a leap that the head aims at and could make, and all through the balk if the head goes anyway. In a balk, neither dancer leaves their pole (show.stet, move.stet).
- **No pole ever holds both dancers,** at any time of a show (pole.stet, move.stet, show.stet). They may still cross in the air.
- **The dancers' feet are never further apart than the costume's 2.5 m,** at any time of a show, including in mid-air and in a lift (move.stet, blend.stet, show.stet). Nothing pulls them back into range: no move can take them out of it.
- **The dancers stand only on the course's own poles.** Each move starts where the last one ended, and no sooner, and its progress follows the clock. Between moves they stand where the last one left them (show.stet).
- **A lift or a long leap only happens with the trust that it needs.** The head can leap 1.2 m, 2 m with a trust of 2, and 3.3 m with 6. Trust starts at 0, stays between 0 and 8, and changes only as "How to dance" says (show.stet, leap.stet, rapport.stet).
- **A move that's allowed is made,** unless the lettuce is won, the music has ended, or the last move has more than 0.18 s to go (show.stet).
- **A steady player's next leap isn't dropped.** If the last move was a steady leap, an allowed leap that's asked for within a fifth of a beat of a later drumbeat is made, unless the music has ended. It starts at the landing, is judged by when it was asked for, and waits less than a second. No other move skips the 0.18 s rule (show.stet, rapport.stet).
- **A leap goes to the chosen pole, or nowhere** (show.stet). The advice objects to just the poles that the head can't leap to, and only calls one too far, or the partner's, if it is (coach.stet). Finding which pole a press means is only tested.
- **The lettuce is awarded at most once** (crowd.stet). A lift from its pole takes it, nothing else does, and no move follows (show.stet). A show has a star exactly if it has the lettuce, and another for each of the course's marks that its applause then reaches (review.stet).
- **A show keeps its past.** Earlier moves and cheers stay as they were, none is backdated, and waiting changes only the clock. So for any time that has passed, the show still gives the same move, feet and applause, which is what the replay asks it for (show.stet, history.stet).

These are proved of built courses.

- **A course that's called ready can be won,** by a lift that's asked for before the music ends. This is checked on every call: the game dances that very course, and it's proved never to say "Ready" unless that dance earns three stars (verdict.stet). That this dance begins on the course's starting poles is only tested. So is that every course which can be won is called ready.
- **The third mark is higher than the second** (course.stet). The marks are worked out from two amounts of applause, the advice's and the game's best. The advice's reaches the second mark, and the best reaches the third. The advice's reaches the third only if the two are equal (verdict.stet). That a player who follows the advice earns that amount is only tested.
- **The text after a link's # reads back as exactly the name, drum and plan that were written** (link.stet).
- **There are never over 20 built courses.** A new one, made here or kept from a link, changes no other, has no best, and is refused only if there are 20. Keeping a link never adds a duplicate. Renaming keeps a best, and a win only counts for the plan and drum that were danced (shelf.stet). Saving all this in the browser is only tested.
- **A trial's starting poles are chosen correctly.** The head gets the chosen pole, and the partner the nearest in an earlier column, with far winning a tie. The choice fails only if the spot is empty, no pole is in an earlier column, or the nearest is too far, too high or too low, even where another would do (trial.stet, course.stet).
- **A show with a trial's start is never a best** (review.stet). That "Try from here" gives its show that start, and that a trial saves nothing else, is only tested.

It's also proved that the stopwatch which times a show neither loses nor gains time, whatever the frame rate, unless the page stalls for over 0.3 s (site/src/stopwatch.stet).

The proofs start from a course's poles. Turning a plan into poles is only tested, and that includes where they stand, which two a dance starts on, and which has the lettuce. The proofs don't cover the page either, which gives the rules their times and targets and draws what they return, and they say nothing about a call that panics. That the dancers can stand on their starting poles, and that those are the course's own, is checked whenever a dance starts.

These are only tested.

- The path that the feet take between the start and the end of a leap or a lift, and for which part of it a dancer is off their pole.
- Which of the allowed poles the partner prefers, when the rhythm is lost, and whether a missed beat is called early or late.
- The amounts of applause and suspense, how they add up, and the envelopes. Of the old courses' marks for stars, tests only ask that following the advice earns two, and showing off three.
- That the lettuce is over each old course's last pole, that none of them has a dead end, and that following the on-screen advice wins, which a test tries from every stance, trust and rhythm that can be reached.
- **That a built course which is said to have no way has none,** that the right poles are marked, and that the lion is called stuck exactly when it is. The search is compared with a slow model that dances every move in a real show, from every stance, trust and rhythm that can be reached, on hundreds of generated courses of up to 12 columns. Its shortcuts are compared with the rules' own leaps. The first three faults and the fifth are tested by cases.
- That following the advice wins a ready course with two stars, on generated courses and on long ones that need each of the three paces, for players who are a tenth of a beat early or late, who press during a move, or who wait for it to end.
- Trials: their applause and envelopes, the card, the reasons for a refusal, and the ways back. From every pole of generated courses, the same slow model checks when the lion is called stuck, and that the advice otherwise wins. A script starts one by finger at two sizes of phone.
- That a link which is cut short anywhere is refused, and that the page shares, shows and keeps what the link holds.
- The builder: its keys, pointer and picture, Undo and Redo, which best each brings back, and two tabs at once. A script swipes and taps every spot at two sizes of phone, and times the fullest course's verdict, which took 0.2 to 0.5 s.
- The controls, including which pole a press means, double clicks and keyboard layouts, and the pause, the replay's controls and the records. That a win is on record, unless it's a trial or "Watch it", is checked after every event of every page test.
- That a press works nothing that appeared after it began, by finger or mouse, and that no control takes one in the first second of a dance's replay.
- That the plan stays still through edits, verdicts and refusals, in a drawn order and from drawn scroll positions, at four sizes.
- That the drum sounds on the beat that leaps are judged by, less the sound delay, that no note is lost or doubled, and that the delay changes only the sound. Tests read the times that the built page gives to Web Audio.
- That the built page's music lasts 90 seconds, at 60 and 144 frames a second.
- That the page shows what the rules decide. Tests read back its figures, and pixels of the poles, the marks, the lettuce, the dancers and the partner's signal, which they look for in the replay too.
- That no gauge or control covers another, in the dance or the replay, at twelve sizes from a small phone to a laptop, and that none covers the lettuce or the lion at rest on the last pole.
- That nothing covers a pole in reach, or its ring or label, from any lane and height, at 667 by 375, 844 by 390 and two low laptop sizes. The other sizes in "Limits" were measured once.
- That the notice of a failed save covers no control of the dance or the replay, at the same twelve sizes, and that it and the buttons have a contrast of 4.5 to 1, in a light browser and a dark one.

The rest of the picture was checked by eye. Nobody has listened to the sound, or tried the timing by hand.

## The code

In site/src, rules/ has the dance, with no vars or views. A show is a list of timed moves, and draw/ paints any instant of one, so the replay is the same code at another time. sound/ is the band, game.stet has the page's state, stopwatch.stet keeps its time, keys.stet and presses.stet take its input, and views/ has its markup. The old courses are small text maps in rules/course.stet, in the same form as a built one.

For a built course, rules/chart.stet finds every situation that the lion can reach and the quickest way on from each, pilot.stet advises by that, rehearsal.stet dances by the advice, and verdict.stet puts those together, in a worker. trial.stet gives a course another start, with a chart and a pace to suit. builder.stet has the builder's state, views/steady_page.stet keeps its plan from moving, and library.stet keeps the shelf in the browser.

The scripts in test/ drive the built page in Chromium, for what a page test can't do: hear the sound, keep time to a fraction of a millisecond, change the keyboard's layout, click twice slowly, swipe, read the canvas's words or a style's colors, tap through all of the music, or run a worker.

It uses Stet's look, icons, dialog, shortcuts, undo and data table. It leaves out five parts. A tooltip would take the Esc that should pause the dance. A toast wouldn't keep advice in one place near the lion for as long as it applies, and one that said why a trial can't start would stay on over the next trial's controls. Tabs open a panel, and choosing a course only sets up the next dance. The data table's grid edits text in rows of records, and the plan is a map whose spots are pressed. Zoomable would make a drag and a double click its own, where the plan only needs to scroll.
