# Uphill or Down

On some mountain roads things seem to roll uphill, because the horizon is hidden and the scenery leans. This page finds out which part of the scenery fools you, and then builds a hill that uses it against you.

1. **Level eight stretches** of a zigzag railway by eye. Drag either end of the red track, or use the buttons or the ← and → keys. Shift makes the steps bigger.
2. **Release the wagon,** with its button or R. It rolls to the lower end, and a plumb line drops to show how far off you were. If your hand slipped, you can take that back, once in each round.
3. **Read your findings:** how far the ridges, the tree trunks and the neighboring tracks each pulled you.
4. **Add a round** if the findings are in doubt. Up to five rounds count together.
5. **Visit your hill,** where the wagons should seem to climb. Switch the cues off one by one to see how it's done, or send a friend the link.

Your survey is kept in your browser, and nothing is sent anywhere. A link to your hill holds four numbers from your findings.

It's written in Stet, whose pages are experimental. It has only been tried in Chromium. These commands need Node 22.15 or later, and the tests need Chromium too.

    stet run --watch     # serves it at http://127.0.0.1:8080
    stet test            # runs the tests
    stet test --scripts  # also restarts Chromium's graphics, which needs Python 3
    stet prove           # proves the claims
    stet release         # writes the site to site/dist

## How it measures

In every stretch, each of the three cues leans 15° to the left or to the right. A round's eight stretches are the eight combinations, in a shuffled order. A cue's *pull* is half the gap between your average reading when it leaned right and your average when it leaned left. A crooked screen adds the same to both, so it drops out, and is reported separately as a *steady tilt*. "Level" always means level on the screen.

Your hill leans each cue whichever way pulls you to one side, and leans the strongest a little further. Its track really falls to that side by a third of your total pull, so the other two thirds should look like a climb. If the pulls add up to less than 0.2°, no whole slope fits in the gap. The page then says so, and shows a stock hill.

The progress circles give each miss with its side, and a level reading has none. The viaducts' piers sink into mist that leans with them, so it gives away neither level nor upright. The distant train keeps at least half a wagon's length from the wagons. On a very steep hill, that can take it out of the view.

If the browser restarts its graphics, the picture comes back by itself, on every screen.

Eight readings are few, and you see a verdict after each, so this is a toy and not an eye test. The findings say when they're in doubt.

## Rounds

- A survey has one to five rounds. Each is all eight scenes, freshly shuffled, with new mountains and starting slopes.
- The pulls, the steady tilt and the average miss come from all the readings of the finished rounds, rounded once. The hill and its link follow from those. An unfinished round counts toward nothing.
- From the second round on, "Back to findings" leaves a round and keeps every released reading. The findings then offer "Continue round 2" in place of "Add a round". That button is the main one when the findings give either warning, and otherwise "Visit your hill" is. After five rounds, "Your survey is complete." replaces it.
- With two finished rounds or more, the findings list each round's own pulls and steady tilt. The ring shows the latest, or the one that's chosen in the list, around the combined hill. Choosing changes no figure. On a narrow screen the ring then sits just above the list.
- "Survey again" asks first, and replaces every round.

These must always hold.

- A crooked screen changes no pull and no margin, even if it's crooked differently in each round.
- Adding or playing a round never changes an earlier reading. The findings change only when a round is finished or the player starts over. Both hold as far as the browser keeps what's saved, and the last save wins, as under Saving.
- With one round, the figures, warnings, hill and link are what they were before there were rounds.

## Slips

- With the verdict comes a button, "That was a slip". It's not the main one, and doesn't take the focus. It stands in the place of the buttons that tip the track, which are locked by then.
- It drops the reading that the verdict is about, from the save too, and the stretch begins again just as it first did.
- If that reading is in the save and the browser won't drop it, the slip is refused. The verdict stays, the slip is still unused, and the page says "That slip couldn’t be saved, so the reading stays." until the slip is taken or no longer offered. A reading that was never saved can always be taken back.
- Each round allows one. A new round or a new survey has its own, and so does a round that was saved before there were slips.
- Once the player has left a verdict, by a button or a reload, its reading stays. So it does once another tab has played on. Only the tab that released the wagon shows the verdict.
- After a slip on a survey's very first stretch there's no reading, so a reload shows the first screen. The survey is the same one, and its slip stays used.
- A round is finished only once its eighth reading can no longer be taken back. Until then that reading is *pending*, and the round counts toward nothing in any tab. If the round's slip is already used, the eighth release finishes it.
- Meanwhile, another tab on the findings or the hill stays as it was. One on that stretch says "Released in another tab.", has its track locked, and offers "See what sways you".
- Leaving the verdict finishes the round, by a button or a reload. So does going on to that round's findings in another tab, as a newly opened one does. The verdict then stays, without its slip. "Back to findings" in another tab finishes nothing, and nor does opening a friend's link.
- Another tab finishes the round only if it can save that, since the slip would otherwise still be on offer. If it can't, it says so and shows the eighth stretch. The tab that had the verdict needs no save, even after a reload.

These must always hold, as far as the browser keeps what's saved (see Saving).

- Taking back a slip changes no other reading.
- A slip that was taken back counts toward no figure, hill or link, in any tab.
- A round gives one slip at most, whatever is reloaded or opened.

## When a finding is in doubt

- The *margin of error* is the standard error of each pull, to the nearest tenth. It goes by how far each reading is from what the combined pulls and its own round's steady tilt predict, both as shown. With k rounds, it's the root of the sum of those squares over 8k(7k − 3). It's never under 0.1°, since readings are no finer.
- A finding *could be chance* when the strongest pull is under four margins, both as shown, and the findings then say so. With two rounds or more, it's when that pull, as shown, is under three times the margin before that's rounded, which is never under 0.1° either. So a pull of 0.3° can be warned of beside a margin that's shown as 0.1°, and one of 0.5° can pass beside 0.2°.
- Otherwise the findings say if the next cue is *too close behind*, which is within one margin, as shown. A player whom nothing sways should get a winner with neither warning about one time in twenty from one round.
- With either warning, the heading says "may sway". "Nothing sways you." names no cue, and has no warning.
- A finding that could be chance still gets its hill, with the same slope, leans and link. The hill's screen calls it a guess, and doesn't speak of a weakness. "Too close behind" changes nothing there, and the stock hill's screen is the same for everyone.

This is how often a simulated player whom nothing sways gets a winner with no warning. Their random error is the standard deviation of their readings.

| Random error | After round 1 | 2 | 3 | 4 | 5 | After any of the five |
|-|-|-|-|-|-|-|
| 0.5° | 5% | 2% | 2% | 1% | 0.4% | 8% |
| 0.8° | 5% | 3% | 2% | 2% | 1% | 10% |
| 1° | 5% | 3% | 2% | 2% | 1% | 9% |
| 2° | 4% | 3% | 2% | 2% | 1% | 9% |

So someone who adds rounds until the warning goes gets a false winner one time in ten to twelve.

## Saving, and limits

- A survey that was saved before there were rounds opens as round 1, and a round that an older page saved with eight readings is finished. A round is saved as it's added, and a reload goes to an unfinished round's next stretch.
- Tabs share all the rounds. "Add a round" in a tab that has fallen behind first catches up, so it never replaces readings, or opens a second unfinished round or a sixth. If the other tab has finished its round, this adds the next.
- A tab that shows the findings or the hill stays there while another plays a round. When that round is finished, it shows the new findings.
- A save with more than five rounds, or with an unfinished round before its last, can't be read whole.
- A save that can't be read whole keeps its rounds from the first on, so long as each is readable and finished, and five at most. The page opens on their findings, and every screen says "Part of your saved survey couldn’t be read, so it now ends after round 4.", with that round's number, until a save works in any tab. That save first sets the damaged one aside, under the key `survey.unread`. A tab that had already read those rounds keeps all that it has, and gives no notice.
- If no round can be kept, or the text isn't JSON, as when it's cut short, the first screen says that the survey couldn't be read, under a friend's link too, until a new reading is saved. That save sets the damaged one aside too. There's no notice if nothing was saved, or if the browser has no storage. A JSON object with no survey in it, such as `{}`, counts as nothing saved.
- When two tabs disagree, the last save wins. So if two tabs release on the same stretch within a few milliseconds, the earlier reading of that stretch goes. The same goes for a slip in one tab and the round's finish in another.
- No tab gives up readings that it couldn't save without saying so, and that must always hold. It gives them up once another tab saves, and then says "Another tab has saved this survey, so the readings that couldn’t be saved here are gone.", until that's dismissed. A catch-up that loses no such reading says nothing. Reloading or closing the tab loses them too, and the only word of that is the notice that a save failed.
- A tab that can't save may play on to findings that count a reading whose verdict is still showing in another tab. If that slip is then taken, it gives up those findings and says so, but a link that was copied in between keeps its numbers.
- If a reading was saved, its slip takes less room, so storage that's merely full still takes it. If neither the reading nor its slip could be saved, a reload finds the slip unused.
- A tab remembers that a round's slip is used even if another tab's save doesn't, as when that tab still has the page from before there were slips. Its next save puts that right, but a reload before then finds the slip unused.
- A tab that still has the page from before pending readings sees a round with one as having seven. It finishes its own rounds at the eighth release, so its slip there still takes findings back.
- To know after a reload that a verdict was its own, a tab keeps that round's seed in its session storage, under the key `verdict`. A duplicated tab inherits that, and so may finish the round without saving.
- A tab that was frozen catches up as it comes back into view.
- The R key needs a Latin keyboard layout. On any other, use the button.

## The rules, and what's proved

These are proved, for every input. They're about play in one tab. That they last through a save, a reload or another tab's play is only tested, and so is which button leads to which step.

| Rule | Where |
|-|-|
| A wagon stays put on a level track. On any other it rolls toward the lower end, never gains height, and goes the whole way. That holds of its place in the picture too, in the survey and on a hill, whatever is switched off. | `wagon.stet`, `ride.stet`, `staging.stet` |
| The verdict's heading names the way that the wagon went. Its tag on the canvas gives the slope, and says "down" at the lower end. Each tag in the ring gives its own picture's slope and side. | `wording.stet`, `draw/plumb.stet`, `draw/sight.stet` |
| Any move of the track lets the wagon be released. The release locks the track, unless a slip begins the stretch again. While a reading is pending, its stretch can't be tipped or released again. The picture has no plumb line before the release, and has one by the verdict. | `attempt.stet`, `play.stet`, `staging.stet` |
| Each cue leans 15° left in four scenes and 15° right in four. Every scene has a twin in which only that cue differs. | `scene.stet`, `staging.stet` |
| The drawing code is given each picture's own slope and leans, with nothing added, in the ring too. | `draw/picture.stet`, `draw/sight.stet`, `staging.stet` |
| A round has every scene exactly once. A survey has one to five rounds, and only its last can be unfinished. A round can be added exactly when the last is finished and there are fewer than five. | `round.stet`, `survey.stet` |
| A release records the slope that the wagon is on. Unless it's taken back, that reading counts once its round is finished, under the scene that was in the picture. | `play.stet`, `staging.stet` |
| Only finished rounds count. Adding or playing a round changes what counts only by finishing the round, and a slip never changes it. Apart from a slip, no reading is ever replaced. | `survey.stet`, `play.stet` |
| A slip is offered exactly while a verdict is showing, the round's slip is unused and the round isn't finished. Every release in a round that has its slip leads to that offer, the eighth too. There's no way back to a verdict that has been left. Refusing a slip that can't be saved is only tested. | `play.stet` |
| Going on from an eighth reading finishes its round with that reading. Taking up a survey that has the same finished rounds leaves the findings or the hill in view. Taking up one that only finishes the round leaves the verdict, without its slip. | `play.stet` |
| A slip drops just that verdict's reading, and everything that counts is as it was before the release. The same stretch begins again, untouched and at its starting slope. | `play.stet`, `survey.stet` |
| A new round or survey has its slip. Once it's used, no play in that round gives it back. | `round.stet`, `survey.stet`, `play.stet` |
| Of a damaged save's rounds, just those are kept that come before the first unreadable or unfinished one, up to five. Splitting the text into rounds is only tested. | `survey.stet` |
| Each pull and the steady tilt are worked out as under "How it measures", and the average miss is the readings' average distance from level. All are to the nearest tenth. Readings that are made of three pulls and a steady tilt give back exactly those. | `eye.stet` |
| A crooked screen changes no pull and no margin, even if it's crooked differently in each round. | `eye.stet` |
| The strongest cue is the one with the largest pull, along or against. A tie gives all that are in it, and no pull gives none. That the page then names that cue is only tested. | `eye.stet` |
| The findings warn of chance, or of a cue that's too close behind, whenever "When a finding is in doubt" says to, and the heading then says "may sway". They warn of chance at no other time. The margin that they go by is only tested. | `eye.stet`, `wording.stet` |
| A player's own hill is called a guess when the findings warn of chance, and otherwise speaks of a weakness. Whoever gets the stock hill was either warned of chance or told that nothing sways them. | `wording.stet` |
| Anyone whose pulls add up to 0.2° or more, along or against, gets a hill. Each cue on it leans by 15° to 20°. By those pulls, the wagons seem to climb as they really descend, with or without the steady tilt. The page quotes that seeming climb, without the steady tilt. | `hill.stet`, `wording.stet` |

The last of these takes it that the pulls simply add up. Whether a person really sees a climb can't be proved, and hasn't been tried on people. The stock hill's figures are a guess.

The compiler also checks that the page's code never uses the network, and calls `Storage.set` only by way of the function that saves the survey (`app.stet`). It's proved that "Survey again" replaces the survey only after a yes in a dialog, and that a tab looks at what other tabs have saved before each save (`journey.stet`).

A slope is always a whole number of tenths of a degree, from 8° left to 8° right, and a margin is never under 0.1°. Wherever that isn't proved, it's checked as the page runs. A saved survey and a link are checked as they're read.

The proofs don't reach the canvas itself, the screens or their buttons. These things are only tested.

- **What ends up on the canvas.** No claim says which shapes are drawn, or that they come out at the angles that were given. Tests measure that from the pixels: the track's slope to 0.03°, and the leans of the front ridge, the tall pines and both viaducts to 0.2°, in all eight scenes and on a hill. They also find the wagons, the plumb line, the train and the mist at the piers' feet. The train's distance from the wagons is worked out from their places, on drawn hills and at every slope in the survey. In the ring's small pictures they measure the track's slope to 0.03°, and the same leans to 0.8°. They tell "left" from "right" on each of the ring's tags, and see that the verdict's tag changes with the slope, but can't read a tag's figures. A script crashes Chromium's graphics process under each screen, and compares screenshots from before and after.
- **The page.** That covers handing the right picture and sentence to each view, giving the findings and the hill's screen the same margin, which buttons are offered and which is the main one, the focus and the picture after a slip, the list of rounds and the round that's in the ring, the progress circles, running the wagons' clock, dragging, touch, keys, links, fitting windows from 320 pixels wide, and fitting a verdict or five rounds in 1280 by 800.
- **That each round is new.** Tests find a different order, different starting slopes and different mountains in each round of a sample survey.
- **The rest of the words.** That covers which cue the findings and the hill name, whether a pull is called "along" or "against", the steady tilt's side, and the slope in the sentence under the verdict's heading.
- **The margin of error.** For one to five rounds, a plain model checks the margin's size both before and after it's rounded, which way an exact half is rounded, and that "may sway" and "too close behind" never appear without cause. A test repeats the simulation behind the table above, to within one point.
- **Saving.** A tab takes up whatever another has saved, even if it was frozen then or its own save had failed. Starting over replaces only the survey that the player was asked about. Tests cover saves from before there were rounds, slips and pending readings, eight kinds of damage and their notices, and each way to finish a round. Drawn mixtures of added rounds, reloads, full storage and another tab's saves check that a tab tells of lost readings exactly when it has lost some. There are also drawn runs of two tabs that release, take back and reload, and twenty mixes of refused saves around a slip.

## The code

It's all in site/src. The files in the table above, with `slope.stet`, `grip.stet`, `link.stet` and `damage.stet`, have no vars or views. `play.stet` has the state of play, `journey.stet` holds and saves it, `staging.stet` turns it into pictures, and `draw/` paints them. `pixels.tests` measures the canvas for the other tests. The screens are `welcome.stet`, `leveling.stet`, `findings.stet` with its `round_list.stet`, and `own_hill.stet`, and each shows `damage_notice.stet`.

The page uses Stet's look, icons, dialog, toasts and shortcuts, and extra/data_table for the list of rounds. It has no slider for the track, since a slider's middle would give level away. The three combined pulls are a bar chart and the readings are pictures, so those aren't tables.
