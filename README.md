# The Lion's Back Legs

This is a game about a lion dance on high poles, played in a web page. You are the lion's head, and a computer partner finds footing for its back half. Together you have to cross the poles and take the lettuce before the 90 seconds of music end. A replay then shows both dancers inside the costume. The game comes with three classic courses, and you can build and share your own.

## Start the game

You need Stet, the language that it's written in, and Node 22.15 or later. Run this in the project's folder, and open the address that it prints.

    stet run --watch

Stet's pages are experimental, and this one has only been tried in Chromium.

## Win your first dance

Leap in time with the drum, and your partner comes to trust you. Trust earns you longer leaps, and the lift that reaches the lettuce. A line of advice on the screen always says what to do next.

1. Leave Temple Courtyard chosen, and press "Begin the dance". A white ring closes on the next pole at each drumbeat.
2. Press Space on each of 11 beats in a row. That brings you to a wide gap, where your partner signals "No footing!"
3. Before the next beat, press the right arrow once. You now aim one pole further, which leaves a pole for your partner.
4. Press Space on each of the next 12 beats. You now stand on the last pole.
5. Press F on the next beat, and your partner lifts you to the lettuce.

If you keep every beat, the judges give you 1,390 applause and one star. For more stars, stop on the way to blink, peer and hesitate for the crowd.

| To | Keys | Pointer or finger |
|-|-|-|
| Aim at a pole | Arrows | Point at it |
| Leap | Space | Press the pole, or Leap |
| Blink, peer, hesitate | A, S, D | Their buttons |
| Ask for a lift | F | Lift |
| Pause, and read the guide | Esc | The pause button |

## What is proved, and what is only tested

The game's main promises are proved. They hold at every moment of every dance, on a classic course, a built one or one from a link, and in a trial too.

- **The partner chooses only a free pole within reach.**
- **The partner signals exactly when there's no such pole** for a leap that the head aims at and could make. If the head goes anyway, the lion balks: neither dancer leaves their pole, and the signal lasts all through the balk.
- **No pole ever holds both dancers.**
- **The dancers' feet are never further apart than the costume's 2.5 m,** even in mid-air or in a lift. Nothing pulls them back into range, since no move can take them out of it.
- **The lettuce is awarded at most once.** A lift from its pole takes it, nothing else does, and no move follows.

Some of the finer rules below are proved too, and each of those is followed by a note that names its files in site/src/rules. The others are only tested. They include the amounts of applause, that following the advice wins, and all that the page does: it gives the rules their times and targets, draws and sounds what they return, and saves it. Tests read back the page's figures, and pixels of its poles, rings, lettuce, dancers and signal, in the replay too. The rest of the picture was checked by eye. Nobody has listened to the sound, or tried the timing by hand.

The proofs start from a course's poles, and say nothing about a call that panics. Turning a plan into poles is only tested, and that includes where they stand, which two a dance starts on, and which has the lettuce. Whenever a dance starts, the game checks that the dancers can stand on their starting poles, and that those are the course's own.

These commands check it all. The tests need Chromium.

    stet prove
    stet test --scripts

## The dance

### Trust and timing

- **Trust** starts at 0, and stays between 0 and 8. A steady leap earns 1. That's one within a fifth of a beat of the drum that turns by 60° at most, even if it's on the spot. A leap off the beat loses 1, a lift or a great leap spends 3, and nothing else changes it. *This is proved in rapport.stet and show.stet.*
- **A lift or a long leap** only happens with the trust that it needs. The head can leap 1.2 m with none. A stride of 2 m needs a trust of 2, a lift needs 4, and a great leap of 3.3 m needs 6. *This is proved in leap.stet and show.stet.*
- **A move that's allowed is made,** unless the lettuce is won, the music has ended, or the last move has more than 0.18 s to go. With less to go, the new move waits for it. *This is proved in show.stet.*
- **A steady player's next leap is never dropped,** which is the one exception to those 0.18 s. If the last move was a steady leap, an allowed leap within a fifth of a beat of any later drumbeat is made, so long as the music plays. It starts at the landing, waits less than a second, and is judged by when it was pressed. *This is proved in show.stet and rapport.stet.* Whether a missed beat is called early or late is only tested.
- **The stopwatch** that times a dance neither loses nor gains time at any frame rate, unless the page stalls for over 0.3 s. *This is proved in stopwatch.stet, which is in site/src.* The built page's music is timed by a test, at 60 and 144 frames a second.

### The partner and the poles

- **"Free" and "within reach"** aren't defined by SPEC.md. In the promise that's proved, a pole is free unless the head is landing on it. It's within reach if it's within 2 m of the partner, or 3.3 m with a trust of 6 or more, it's within 2 m of the head's landing, and it isn't beyond that landing in the direction of the leap, if the head moves. Those distances are along the ground, and each allows 0.8 m in height.
- **Among those poles,** the partner lines up behind you while you keep a rhythm. If you break it, or stand still for two beats, they feel for your last footprints instead.
- **The dancers stand only on the course's own poles.** Each move starts where the last one ended, and no sooner, and its progress follows the clock. Between moves they stand where the last one left them. *This is proved in show.stet.* The path of their feet during a leap or a lift, and for which part of it each is off their pole, is only tested.
- **Nobody falls, but the dancers may cross in the air.** On the classic courses that happens in three rare, sharp great leaps that swap their lanes, such as on Moon Ladder when the head goes from middle 21 to middle 25 with the partner on far 22. On built courses it can happen even on the game's advice.
- **A classic course** has its lettuce over its last pole, and has no dead end. Following its advice wins, which a test tries from every stance, trust and rhythm that can be reached.

### Applause, stars and records

- **The crowd** cheers leaps onto new ground, red envelopes, gestures and lifts. A leap on the spot earns no applause. A gesture or a lift is stale until you've gone 3.2 m further, and a glowing gesture is worth triple.
- **Suspense** builds with each fresh gesture, and multiplies the next long leap or lift by up to 4. It's lost if you miss the beat or are held back.
- **A dance has a star** exactly if it has the lettuce, and another for each of the course's two thresholds that its applause then reaches. The third star's threshold is higher than the second's. *This is proved in review.stet and course.stet.* Of the classic courses' thresholds, tests only ask that following the advice earns two stars, and showing off three.
- **The browser keeps** your best winning applause and stars on each course, from the moment of the lift. That a win is on record is checked after every event of every page test.

### The replay

- **A dance keeps its past.** Earlier moves and cheers stay as they were, none is backdated, and waiting changes only the clock. So for any time that has passed, it still gives the same move, feet and applause, which is what the replay asks it for. *This is proved in show.stet and history.stet.*
- **The judges' card** can be put away in any replay, and brought back. Each replay opens with it showing.
- **For the first second** of a dance's or a trial's replay, a tap or a click that begins then does nothing, since you may still be keeping the beat. Keys work at once, and so does everything in "Watch it".

## The controls

- **The white pole** is your aim, and Space and Leap go there. The green one is the pole that your partner will take, and a red cross means that they'd have none. A mouse that has pressed a pole goes on aiming from where it rests.
- **The arrows** can pick every pole within reach. Where a built course has one that they would pass by, left and right stop at each column.
- **A press on one pole never sends the head to another.** A press on a plate, a post or its foot means that pole, or the one drawn in front where two overlap. Any other press means the pole whose top is nearest, reachable or not, within 0.75 m in the picture. Further off, it does nothing. If the head can't leap to the pole, nothing moves or is lost, and the advice says why until you next aim or move.
- **A leap goes to the chosen pole, or nowhere.** The advice objects to just the poles that the head can't leap to, and only calls one too far, or the partner's, if it is. *This is proved in show.stet and coach.stet.* Finding which pole a press means is only tested.
- **A press does one thing at most,** and only to what was under it when it began. It never works a button that appears while the finger or the mouse's button is down.
- **A double click** on whatever starts or resumes a dance makes no move, even over a pole or Leap. A press is its second half if the browser says so, or if it comes within half a second at the same spot, which for a finger is within 40 pixels.
- **A key** that types a Latin letter goes by its letter. One that types another alphabet's letter goes by its place on a US keyboard.

## Sound

- **The drum** sounds on the beat that leaps are judged by. No note is lost or doubled, unless the browser keeps the sound asleep for over 0.3 s. Tests read the times that the built page gives to Web Audio.
- **Sound delay,** in the guide, is for headphones that play the drum late. It runs from 0 to 400 ms in steps of 10, and is at first 0. The band plays that much earlier, in the replay too, and nothing else changes. A note that can't be that early, such as the first drumbeat or one that answers a press, plays as soon as it can.
- **You set the delay by ear,** since the game can't measure it. The guide can play a steady drum beside a closing ring, with the dance still paused.
- **The browser keeps** the delay, and whether the sound is on.

## Building a course

"Build a course" starts afresh or from a copy of any course. The first screen lists the built courses, and pressing one opens it in the builder. The classic courses can't be edited or deleted, and keep their own advice, thresholds and records.

| To | Keys, in the plan | Pointer or finger |
|-|-|-|
| Go to a spot | Arrows, Home, End, Page Up, Page Down | Scroll the plan |
| Put a pole there, or change its height | 0 to 9 | Choose a height, and press the spot |
| Add or remove an envelope | E | Choose Envelope, and press the pole |
| Remove a pole | Delete, Backspace or a dot | Choose Erase, and press the pole |
| Start a trial on a pole | T | Choose Try from here, and press the pole |
| Undo, redo | Ctrl Z, Ctrl Shift Z or Ctrl Y | Their buttons |

### Editing

- **A course** has a name, a drum, and three lanes of 60 columns, with poles of height 0 to 9. The partner starts on the first middle pole and the head on the second, and the lettuce hangs over the last. The slow, medium and fast drums bring the beat, sky and lion of Temple, Harbor and Moon.
- **A name** has 1 to 24 Unicode code points, which can't all be spaces. While the field holds anything else, the course keeps its last good name.
- **Undo and Redo** cover every edit of a course until the page is reloaded, or another tab edits that course. A spell of typing in the name is one edit.
- **The plan stays where it is** on the screen, however the page is scrolled. No edit, verdict or refusal moves it, though the keys scroll to their spot. So at the foot of the page, a shorter verdict leaves a gap until you scroll up. A test tries this at four sizes, in a drawn order and from drawn scroll positions.

### The verdict

The verdict comes within a second of an edit, and editing never waits for it. The fullest course's took 0.2 to 0.5 s. Only a ready course can be danced, tried, watched or shared, and it may have dead ends. Otherwise the builder explains the first of these faults, and marks its poles.

1. There are fewer than three middle poles. Those that there are get the mark.
2. The starting poles are over 2 m apart, differ by over 0.8 m in height, or hold an envelope.
3. A side pole is in the lettuce's column or beyond.
4. The rules leave no way to the lettuce, even with rests, lifts and leaps off the beat. The furthest poles that the head can land on get the mark.
5. There's a way, but the game can't dance it before the music ends. The game begins on the second drumbeat, moves only on the beat, and lets each move end before the next. The pole that it's on when the music ends gets the mark.

The fifth fault errs on the safe side. A course that could only be won with a leap off the beat, or by not letting moves end, gets it too. No course of the first kind has been found.

**A course that's called ready can be won,** by a lift that's asked for before the music ends. This is checked on every call, since the game dances that very course. *It's proved in verdict.stet never to say "Ready" unless that dance earns three stars.* That this dance begins on the course's starting poles is only tested, and so is that every course which can be won is called ready.

The search for a way, and which poles it marks, are only tested. The search is compared with a slow model that dances every move in a real show, from every stance, trust and rhythm that can be reached, on hundreds of generated courses of up to 12 columns. Its shortcuts are compared with the rules' own leaps. The other four faults are tested by cases.

### Advice and stars

- **The advice,** followed on the beat from the start, wins any ready course with two stars. Tests try generated courses and long ones, for players who are a tenth of a beat early or late, who press during a move, or who wait for it to end.
- **It names a pole,** and rings it in violet and white, where Space would go astray: into a balk, a dead end, or somewhere that the quickest way has to come back from. It may also ask for a rest or a lift, since those change which pole the partner takes, and for a leap off the beat if you've strayed to where nothing else works.
- **On a course that's short of time** it leaves out the gestures, and if that isn't enough, it keeps to the quickest way. Tests try all three paces.
- **The lion is stuck** exactly when the rules leave no way to the lettuce, however much music is left. The advice then says so, whatever is pressed, and offers Start over. The slow model checks this too.
- **The thresholds** are worked out from two amounts of applause, the advice's and the game's best. The advice's reaches the second star's, and the best reaches the third's. The advice's reaches the third's only if the two are equal. *This is proved in verdict.stet.* They're equal where the game finds no better dance, such as on a course with no time to spare. That a player who follows the advice earns that amount is only tested.
- **"Watch it"** replays the game's three-star dance, and sets no record. Its dancers are labeled "Head" and "Partner", where your own replay says "You".

### Trying a course from a pole

A trial is a dance that starts on the pole you choose.

- **The head** starts on that pole, and **the partner** on the nearest pole in an earlier column, measured along the ground. Far wins a tie with near. That choice fails only if the spot is empty, no pole is in an earlier column, or the nearest is over 2 m away or differs by over 0.8 m in height. The partner never takes a further pole instead. *This is proved in trial.stet and course.stet.*
- **If it can't start,** the builder says why, until you go to another spot or change the plan or the drum.
- **It can start** where the lion is stuck, and where no dance from the course's own start could get to. If an edit's verdict hasn't come yet, the trial works it out first.
- **The page stands still** while a trial is worked out, and the music starts afterwards. On the fullest course that took 0.05 s, or 0.2 s from a pole that the course doesn't lead to, and 0.4 s if the verdict hadn't come either.
- **It begins** with no trust, no applause and all of the music. Only ground beyond the head's pole is new, and an envelope on that pole is already taken. One on the partner's pole isn't.
- **The advice** goes by the way from the trial's own start, so it only leaves out the gestures if the trial itself is short of time. From every pole of generated courses, the slow model checks when the lion is called stuck, and that the advice otherwise wins.
- **A dance with a trial's start is never a best.** *This is proved in review.stet.* That "Try from here" gives its dance that start is only tested. So is that a trial never changes the course, its thresholds or its link, and leaves nothing to undo.
- **The judges' card** gives the applause, says that this was a trial, and has no stars or thresholds.
- **Start over and Dance again** repeat the trial. Back to the builder puts that pole in view, with the focus on it.

### Keeping and sharing

- **The browser keeps** each built course, ready or not, as of its last edit. Deleting one asks first. Saving is only tested, with two tabs at once too.
- **There are never over 20 built courses.** A new one, whether it's made afresh, copied or kept from a link, changes no other, has no best, and is refused only if there are 20. Keeping a link never adds a course whose name, drum and plan are all the same as another's. *This is proved in shelf.stet.*
- **A win only counts** for the plan and drum that were danced, and renaming a course keeps its best. *This is proved in shelf.stet.* That changing a pole, an envelope or the drum clears the best, and that Undo brings it back, is only tested.
- **The text after a link's #** reads back as exactly the name, drum and plan that were written. *This is proved in link.stet.* That "Share" puts those in its link, with no best, and that the page shows and keeps what a link holds, is only tested.
- **Opening a link** shows the course, and saves nothing until you keep it. A link that's cut short anywhere, or holds no ready course, is refused with a reason.
- **Saved courses that were damaged** outside the game get no warning. If they can't be read, the first screen lists none.

## Screens

- **No gauge or control covers another,** in the dance or the replay, and none covers the lettuce or the lion at rest on the last pole. On a sideways phone the trust gauge moves to the right for that. Tests try twelve sizes, from a small phone to a laptop. A square window of 320 pixels is too small for the gauges and the advice.
- **The advice is above the poles,** beside the lion, on a sideways phone and in any window up to 720 pixels high that's 3:2 or wider. So with the lion at rest, the named pole's plate, ring and label, and the aimed pole's plate, are on the screen and clear of the advice, the gauges and the buttons, in any lane and at any height. Tests try 667 by 375, 844 by 390 and two low laptop sizes.
- **That takes a window** of at least 640 by 360 that's 16:9 or wider. In a smaller one, such as 568 by 320, the advice can cover a high far pole, and the buttons a low near pole's label. In a narrower one, a pole four columns from the head, or its label, can be cut off. One that's narrower than 3:2 and under 720 pixels high can also have the advice over a low near pole. These sizes were measured once.
- **On an upright phone,** a pole four columns behind the head is off the screen, so only the keys can steer to it.
- **In the builder,** a finger can change every spot and start a trial. A script swipes and taps at two sizes of phone.
- **If a save fails,** as when the browser's storage is full, a notice says so until it's dismissed. At the same twelve sizes, it covers none of the dance's buttons, gauges or advice, nor the replay's controls or card. It and the buttons have a contrast of 4.5 to 1, in a light browser and a dark one.

## The code

Everything here is in site/src, but for site/style.css and the scripts in test/.

- **rules/** has the dance, with no vars or views. A show is one whole dance, as a list of timed moves. The classic courses are small text maps in course.stet, in the same form as a built one.
- **The main promises** are proved in partner.stet, leap.stet, pole.stet, move.stet, blend.stet, crowd.stet and show.stet. The claims have their own copy of each distance and each amount of trust, mostly in terms.stet, so changing a constant in the code can't loosen one of those limits.
- **For a built course,** situations.stet numbers where the lion could be, survey.stet finds which of those it can reach, and routing.stet finds the quickest way on from each. chart.stet holds the result, pilot.stet advises by it, rehearsal.stet dances by the advice, and verdict.stet puts those together, in a worker. trial.stet gives a course another start, with a chart and a pace to suit.
- **The page** has its state in game.stet, aiming.stet and replay.stet, and the builder's in builder.stet. stopwatch.stet keeps its time, keys.stet and presses.stet take its input, and library.stet and records.stet keep the courses and bests in the browser.
- **draw/** paints any instant of a show, so the replay is the same code at another time. sound/ is the band, and views/ has the markup.

A module's tests are beside it, under its name. Those that span modules are named for their subject: advice, trials, watching, window_sizes and failed_save. Page tests share playing.tests and building.tests, and the rules' tests share dancing.tests, sample_courses.tests and slow_model.tests.

The scripts drive the built page in Chromium, for what a page test can't do: hear the sound, keep time to a fraction of a millisecond, change the keyboard's layout, click twice slowly, swipe, read the canvas's words or a style's colors, tap through all of the music, or run a worker. They share chromium.mjs and playing.mjs.

The page uses Stet's look, icons, dialog, shortcuts, undo and data table. It leaves out five parts. A tooltip would take the Esc that should pause the dance. A toast wouldn't keep advice in one place near the lion for as long as it applies, and one that said why a trial can't start would stay on over the next trial's controls. Tabs open a panel, and choosing a course only sets up the next dance. The data table's grid edits text in rows of records, and the plan is a map whose spots are pressed. Zoomable would make a drag and a double click its own, where the plan only needs to scroll.
