# The Lion's Back Legs

A lion dance on high poles, drawn on a 2D canvas. You are the head, and a computer partner finds footing for the back half. Cross one of three courses, and take the lettuce before the 90 seconds of music end. A replay then shows both dancers inside the costume.

    stet run --watch    # serves the page, with Node 22.15 or later
    stet test           # needs Chromium
    stet prove

It's written in Stet, whose pages are experimental. This one has only been tried in Chromium.

## How to dance

| To | Keys | Pointer or finger |
|-|-|-|
| Aim at a pole | Arrows | Point at it |
| Leap | Space | Press the pole, or Leap |
| Blink, peer, hesitate | A, S, D | Their buttons |
| Ask for a lift | F | Lift |
| Pause, and read the guide | Esc | The pause button |

- **Aim.** White is your pole, green is the one that your partner will take, and a red cross means that they'd have none. If you leap anyway, they hold you back. Nobody falls.
- **Trust.** A leap within a fifth of a beat of the drum earns 1, unless it turns by more than 60°, and a leap off the beat loses 1. A stride needs 2, a lift 4 and a great leap 6. The last two spend 3. Leaping on the spot earns trust too, but no applause.
- **Your partner** lines up behind you while you keep a rhythm. If you break it, or stand still for two beats, they feel for your last footprints instead.
- **The crowd** cheers leaps onto new ground, red envelopes, gestures and lifts. A gesture or a lift is stale until you've gone 3.2 m further. A glowing gesture is worth triple. Each fresh gesture builds suspense, which multiplies the next long leap or lift by up to 4, and is lost if you miss the beat or are held back.
- **The lettuce** takes a lift from the last pole, and earns the first star. Applause earns the other two. The browser keeps your best winning show on each course, and whether the sound is on.

## The rules that it keeps

These are proved, in site/src/rules.

- **The partner chooses only a free pole within reach, and signals exactly when there's none** (partner.stet, leap.stet). The brief doesn't define those words. Here a pole is free unless the head is landing on it. It's within reach if the partner can leap that far, it's within 2 m along the ground and 0.8 m in height of the head's landing, and it isn't beyond the head. On a signal, neither dancer changes pole (show.stet).
- **No pole ever holds both dancers,** at rest or at any instant of a move (pole.stet, move.stet).
- **The dancers' feet are never further apart than the costume's 2.5 m,** including in mid-air and in a lift (move.stet, blend.stet). Nothing pulls them back into range: no move can take them out of it.
- **Each move starts where the last one ended,** and no sooner. A lift or a long leap only happens with the trust that it needs (show.stet, leap.stet).
- **The lettuce is awarded at most once** (crowd.stet). A lift from its pole takes it, and no leap, gesture or other lift does (show.stet).

These are only tested.

- Which of the allowed poles the partner prefers, how far they can leap, how timing is judged, and the amounts of trust, applause and stars.
- That no course has a dead end, which a test checks by searching every stance that can be reached, and that following the on-screen advice wins.
- The controls, the pause, the replay, the records, and when each note is due.
- That the page shows what the rules decide. Tests read back its figures, and pixels of the poles, the marks, the partner's signal, the lettuce and the dancers.

The rest of the picture was checked by eye. Nobody has listened to the sound, or tried the timing by hand.

## The code

In site/src, rules/ has the dance, with no vars or views. A show is a list of timed moves, and draw/ paints any instant of one, so the replay is the same code at another time. sound/ is the band, game.stet has the page's state, and views/ has its markup. The courses are small text maps in rules/course.stet.

It uses Stet's look, icons, dialog, shortcuts, tooltips and data table. It leaves out toasts, since advice has to stay in one place near the lion for as long as it applies, and tabs, since choosing a course sets up the next dance and opens no panel.
