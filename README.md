# Uphill or Down

On some mountain roads things seem to roll uphill, because the horizon is hidden and the scenery leans. This web page finds out which part of the scenery fools you, and then builds a hill that uses it against you. It's a toy and not an eye test. Your survey stays in your browser, and nothing is sent anywhere.

## Starting it

The page is written in Stet. These commands need Node 22.15 or later, and the tests need Chromium too.

    stet run --watch     # serves it at http://127.0.0.1:8080
    stet test            # runs the tests
    stet test --scripts  # also restarts Chromium's graphics, which needs Python 3
    stet prove           # proves the claims
    stet release         # writes the site to site/dist

## Playing a survey

1. **Level eight stretches** of a zigzag railway by eye. Drag either end of the red track, or use the buttons or the ← and → keys. Shift makes the steps bigger.
2. **Release the wagon** on each, with its button or R. The slope that you left is your *reading*. The wagon gives its *verdict* by rolling to the lower end, and a plumb line drops to show how far off you were. If your hand slipped, you can take the reading back, once in each round of eight.
3. **Read your findings.** They say how far you were pulled by each of three *cues*: the ridges, the tree trunks and the neighboring tracks.
4. **Add a round** of eight more stretches if the findings are in doubt.
5. **Visit your hill,** where the wagons should seem to climb. Switch the cues off one by one to see how it's done, or send a friend the link.

To try a survey, open http://127.0.0.1:8080 and press "Start the survey". On each stretch, hold Shift and → until the track stops. Then let go, press R, and press Enter once the verdict shows. The findings then say "Nothing sways you.", with "no pull" three times, a margin of 0.1°, an average miss of 8.0° and a steady tilt of 8.0° right. "Visit your hill" says "You’re hard to fool.", and offers no link.

To try a hill, open http://127.0.0.1:8080/?hill=3_12_-5_7, which shows "A friend’s hill". Press "Uphill". The page answers "They’re going down.", and "The track runs 0.6° downhill to the right." "Roll again" puts the wagons back at the left end, and they roll to the right with the plumb line in view.

## What is proved, and what is only tested

These things are proved for every input. That they last through a save, a reload or another tab's play is only tested.

| What is proved | Where |
|-|-|
| A wagon stays put on a level track. On any other it rolls all the way to the lower end and never gains height. That holds of its place in the picture too, in the survey and on a hill. | `wagon.stet`, `ride.stet`, `staging.stet` |
| The verdict's heading names the way that the wagon went. The tags on the canvas are given their own picture's slope and lower end. | `wording.stet`, `draw/plumb.stet`, `draw/sight.stet` |
| Any move of the track lets the wagon be released, which locks the track unless a slip begins the stretch again. The picture has no plumb line before the release, and has one by the verdict. | `attempt.stet`, `play.stet`, `staging.stet` |
| Each cue leans 15° left in four scenes and 15° right in four, and every scene has a twin in which only that cue differs. The drawing code is given each picture's own slope and leans. | `scene.stet`, `staging.stet`, `draw/picture.stet`, `draw/sight.stet` |
| A round has every scene once. A survey has one to five rounds, and only its last can be unfinished. A round can be added exactly when the last is finished and there are fewer than five. | `round.stet`, `survey.stet` |
| A release records the slope that the wagon is on, under the scene that was in the picture. Within a survey, only a slip drops a reading, and what counts changes only when a round is finished. | `survey.stet`, `play.stet`, `staging.stet` |
| A slip is offered exactly while a verdict is showing in an unfinished round that hasn't used its slip. It drops just that reading, and the stretch begins again untouched. No play in that round gives the slip back. | `round.stet`, `survey.stet`, `play.stet` |
| Going on from an eighth reading finishes its round with that reading. Taking up another tab's survey leaves the findings or the hill in view if the finished rounds are the same, and leaves a verdict if it only finishes that round. | `play.stet` |
| Of a damaged save's rounds, just those are kept that come before the first unreadable or unfinished one, up to five. | `survey.stet` |
| The pulls, the steady tilt, the average miss and the strongest cue follow the rules below. A crooked screen changes no pull and no margin. | `eye.stet` |
| Given a margin, the findings warn whenever the rules below say to, and warn of chance at no other time. A player's own hill is called a guess exactly when they warn of chance. Whoever gets the stock hill was warned of chance or told that nothing sways them. | `eye.stet`, `wording.stet` |
| Anyone whose pulls add up to 0.2° or more gets a hill, on which each cue leans by 15° to 20°. If the pulls simply add up, its wagons seem to climb as they really descend, and the page quotes that seeming climb. | `hill.stet`, `wording.stet` |
| The page never uses the network, and writes to storage in one function only. A tab looks at what other tabs have saved before each save, and "Survey again" replaces the survey only after a yes. | `app.stet`, `journey.stet` |

The range of a slope and the floor of a margin are checked as the page runs wherever they aren't proved. A saved survey and a link are checked as they're read.

The proofs don't reach the canvas, the screens or the browser's storage, so these things are only tested.

- **The pictures are measured from their pixels.** Tests find the track's slope to 0.03°, and the cues' leans to 0.2°, or to 0.8° in the ring. They also find the wagons, the plumb line, the train, the mist and each tag's side, but can't read a tag's figures. A script crashes Chromium's graphics under each screen, and compares screenshots.
- **The screens are played in a browser.** That covers which button leads to which step, which picture, sentence and margin each screen is given, the focus, dragging, touch, keys, links, and fitting windows from 320 pixels wide.
- **The remaining words are compared with examples.** These are the cue that's named, "along" and "against", the steady tilt's side, and the sentence under a verdict.
- **The margin of error is compared with a plain model,** which also checks that "may sway" and "too close behind" never appear without cause. A test repeats the simulation behind the table below, to within one point.
- **Saving, reloading and sharing between tabs are played out.** Tests cover older saves, splitting a damaged one into rounds, and refusing a slip or a finish that can't be saved. Long random runs of two tabs, reloads and full storage are compared with plain models.
- **Each round of a sample survey is checked to be new,** in its order, its starting slopes and its mountains.

## The rules

### What must always hold

Rules 4 to 7 hold as far as the browser keeps what's saved, which "Limits" explains.

1. The wagon always rolls toward the truly lower end, and stays put on a level track. "Level" means level on the screen.
2. A slope is a whole number of tenths of a degree, from 8° left to 8° right.
3. Each cue is tested leaning both ways. So a crooked screen changes no pull and no margin, even if it's crooked differently in each round.
4. Adding a round, playing one or taking back a slip changes no other reading.
5. The findings change only when a round is finished or the player starts over.
6. A reading that was taken back counts toward no figure, hill or link, in any tab.
7. A round gives one slip at most, whatever is reloaded or opened.
8. No tab gives up readings that it couldn't save without saying so.

### The findings

- In every stretch, each cue leans 15° to the left or to the right. A round is all eight combinations, or *scenes*, freshly shuffled, with new mountains and starting slopes.
- A cue's *pull* is half the gap between the average reading when it leaned right and the average when it leaned left. The strongest cue has the largest pull, along or against, and a tie names all that are in it.
- The *steady tilt* is the average reading, and the *average miss* is the average distance from level. These and the pulls come from all the finished rounds, and are rounded once, to the nearest tenth.
- The *margin of error* is the standard error of each pull, to the nearest tenth, and is never under 0.1°. It goes by how far each reading is from what the combined pulls and its own round's steady tilt predict, both as shown. With k rounds, it's the root of the sum of those squares over 8k(7k − 3).
- After one round, the findings warn that they *could be chance* when the strongest pull is under four margins, both as shown. After more, they do so when it's under three times the margin before that's rounded, which is never under 0.1° either.
- Otherwise they warn if the next cue is *too close behind*, which is within one margin, as shown. With either warning, the heading says "may sway". "Nothing sways you." has no warning.

A player whom nothing sways should get a winner with no warning about one time in twenty from one round. This is how often a simulated one does, by the standard deviation of their readings.

| Random error | After round 1 | 2 | 3 | 4 | 5 | After any of the five |
|-|-|-|-|-|-|-|
| 0.5° | 5% | 2% | 2% | 1% | 0.4% | 8% |
| 0.8° | 5% | 3% | 2% | 2% | 1% | 10% |
| 1° | 5% | 3% | 2% | 2% | 1% | 9% |
| 2° | 4% | 3% | 2% | 2% | 1% | 9% |

### The hill and the pictures

- The hill leans each cue whichever way pulls the player to one side, and leans the strongest a little further. Its track really falls to that side by a third of the total pull, so the other two thirds should look like a climb.
- If the pulls add up to less than 0.2°, the page says so and shows a stock hill, whose screen is the same for everyone. A link holds the three pulls and the steady tilt, and one that gives no hill is called damaged.
- A finding that could be chance gets the same hill and link as any other, but the hill's screen calls it a guess and doesn't speak of a weakness.
- The progress circles give each miss with its side, and a level reading has none.
- The viaducts' piers sink into mist that leans with them, so it gives away neither level nor upright. The distant train keeps at least half a wagon's length from the wagons, even if that takes it out of the view.
- If the browser restarts its graphics, the picture comes back by itself.

### Rounds

- A survey has one to five rounds. "Survey again" asks first, and then replaces every round, unless another tab has changed the survey meanwhile.
- From the second round on, "Back to findings" leaves a round and keeps every released reading. The findings then offer "Continue round 2" in place of "Add a round". That's the main button when there's a warning, and otherwise "Visit your hill" is. After five rounds, "Your survey is complete." replaces it.
- The findings show a round's stretches in a *ring* around the combined hill. With two finished rounds or more, they list each round's own pulls and steady tilt, and the ring shows the latest or the one that's chosen. Choosing changes no figure. On a narrow screen the ring sits just above the list.

### Slips, and finishing a round

- A new round or survey has a slip of its own. "That was a slip" comes with the verdict, in the place of the buttons that tip the track. It's not the main button, and doesn't take the focus.
- A slip drops that verdict's reading, from the save too, and the stretch begins again just as it first did. After a slip on a survey's very first stretch, a reload shows the first screen, and the slip stays used.
- A slip is refused if its reading is in the save and the browser won't drop it. The verdict and the offer stay, and the page says why until the slip is taken or no longer offered.
- Only the tab that released the wagon shows the verdict. The reading stays once that verdict is left, by a button or a reload, or once another tab has played on.
- An eighth reading is *pending* while it can be taken back, and its round is finished only after that. If the round's slip is already used, the eighth release finishes it.
- While a reading is pending, another tab on that stretch says "Released in another tab.", has its track locked, and offers "See what sways you".
- Going on to that round's findings in another tab finishes the round, as opening a new tab does. The verdict then stays, without its slip. "Back to findings" in another tab finishes nothing, and nor does opening a friend's link.
- Another tab finishes the round only if it can save that. If it can't, it says so and shows the eighth stretch. The tab that had the verdict needs no save, even after a reload.

### Saves and tabs

- A reading is saved as its wagon is released, and a round as it's added. A reload goes to an unfinished round's next stretch. Play goes on when nothing can be saved.
- Tabs share one survey, and a frozen tab catches up as it comes back into view. "Add a round" catches up first too, so it goes on with another tab's unfinished round, or adds the one after its finished one.
- A tab on the findings or the hill stays there while another plays a round, and shows the new findings when that's finished.
- Once another tab saves, a tab gives up any readings that it couldn't save, and says so until that's dismissed. A catch-up that loses no such reading says nothing.
- Older saves still open. One from before there were rounds is round 1, a round from before there were slips has its slip, and a round that an older page saved with eight readings is finished.
- A save is damaged if it can't be read, has more than five rounds, or has an unfinished round before its last. The next save first sets it aside, under the key `survey.unread`.
- A damaged save keeps its rounds from the first on, so long as each is readable and finished, and five at most. The page opens on their findings, and every screen says after which round the survey now ends, until a save works in any tab. A tab that had already read those rounds keeps all that it has, and gives no notice.
- If no round can be kept, or the text isn't JSON, the first screen says that the survey couldn't be read, under a friend's link too, until a new reading is saved. There's no notice if the browser has no storage or nothing was saved, and a text such as `{}` counts as nothing saved.

## Limits

- Whether a person really sees a climb hasn't been tried on people, and the stock hill's figures are a guess.
- Eight readings are few, and the player sees a verdict after each. Someone who adds rounds until the warning goes gets a false winner one time in ten to twelve.
- Stet's pages are experimental, and this one has only been tried in Chromium.
- The R key needs a Latin keyboard layout. On any other, use the button.
- When two tabs disagree, the last save wins. If both release on the same stretch within a few milliseconds, the earlier reading goes. The same is true of a slip in one tab and the round's finish in another.
- Reloading or closing a tab loses the readings that it couldn't save, and the only word of that is the notice that a save failed.
- A tab that can't save may play on to findings that count a reading whose verdict is still showing in another tab. If that slip is then taken, it gives up those findings and says so, but a link that was copied in between keeps its numbers.
- Storage that's merely full still takes the slip of a saved reading, since that needs less room. If neither the reading nor its slip could be saved, a reload finds the slip unused.
- A tab remembers that a slip is used even if another tab's save doesn't, as when that tab has the page from before there were slips. Its next save puts that right, but a reload before then finds the slip unused.
- A tab that has the page from before pending readings sees a round with one as having seven. It finishes its own rounds at the eighth release, so its slip there still takes findings back.
- To know its own verdict after a reload, a tab keeps that round's seed in its session storage, under the key `verdict`. A duplicated tab inherits that, and so may finish the round without saving.

## The code

It's all in site/src.

| Part | Files |
|-|-|
| The rules, which have no vars or views | `play.stet` is the state of play, and is made of `survey.stet`, `round.stet` and `attempt.stet`. `eye.stet` works out the findings, `hill.stet` builds the hill, and `wording.stet` has the sentences. |
| The player's steps | `journey.stet` holds the state of play, and takes each step in it. |
| Saving | `tabs.stet` reads and writes the save that all tabs share. `save_layout.stet` has its layout, `damage.stet` keeps what it can of a damaged one, and `notices.stet` tells the player. |
| The screens | `app.stet` chooses among `welcome.stet`, `leveling.stet`, `findings.stet` and `own_hill.stet`. |
| The pictures | `staging.stet` turns play into pictures, and `draw/` paints them. |

Most tests are named after the file that they check. Those of play in the page go by subject: `journey.tests` for ordinary play, and `later_rounds.tests`, `slips.tests`, `pending.tests`, `tabs.tests`, `failed_saves.tests`, `damage.tests` and `drawn_runs.tests`. They share `helpers.tests`, and `pixels.tests` measures the canvas for them.

The page uses Stet's look, icons, dialog, toasts and shortcuts, and extra/data_table for the list of rounds. It has no slider for the track, since a slider's middle would give level away. The three combined pulls are a bar chart and the readings are pictures, so those aren't tables.
