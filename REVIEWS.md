# Reviews

## 2027-01-08, of 66a66bc
I found four bugs, all to do with names. I found no wrong rating or chain, no lost data, no panic, and no way to change what's someone else's. The people below are those of `elm_street()`.

### Bugs, worst first
**1. One neighbor can still pass for another, by adding an invisible character.**
- Input: under Your account, Dev changes his name to "Ben" followed by U+2800, the empty Braille cell. Carla changes hers to U+202E, the right-to-left override, followed by "neB". Hugo changes his to "You" followed by U+2800. Ann opens Ortiz & Sons.
- Right answer: all three are refused. Rule 16 says that nobody can take another's name, and NOTES.md that "You" is refused and invisible characters make no difference. The app itself refuses a name of only U+2800 as invisible. README.md's limit is about letters that look alike, and these have the same letters.
- What it did: it saved all three. In Chromium, Ann's rating lists "You → Ben" three times, two reviews that Ben never wrote are signed with that chain, Femi's chain is "You → Ben or Ben → Femi", and Hugo's review is signed "You", beside "Outside your circles".
- Businesses have the same hole. "Drip Stop" followed by U+2800 is listed as a plumber beside Drip Stop, and so is a business whose whole name is U+2800.

**2. A removed business can come back under the same name, with no warning to the moderators.**
- Input: a moderator removes "ABC", "A-1", "J.R." and "Cowboy Pipes". Dev adds the first three again, exactly as they were, and the fourth with U+200B, a zero-width space, after "Cow". He gives no phones.
- Right answer: each row in the queue says "Looks like …, which was removed". NOTES.md promises that for a listing that looks like a removed one by name, and these read exactly the same.
- What it did: none of the four rows has a warning, so a moderator would pass them, without their bad reviews. "Cowboy Pipes" with a soft hyphen there does get one.

**3. After a removed business is merged, its name finds nothing.**
- Input: Ben gives Cowboy Pipes 1 star. A moderator removes it, and later merges it into Honest Drains. Ann searches for "cowboy".
- Right answer: Honest Drains. NOTES.md says that the listing that's kept "is found by both names", and that a removed one is only hidden until it's put back or merged.
- What it did: "No business matches that." Honest Drains has Ben's review, but no "Also known as". "Cowboy Pipes" can then be added as a new plumber with no reviews, and the queue gives no warning. If the name is meant to stay hidden, NOTES.md should say so.

**4. A space before a name puts it first in the list.**
- Input: Femi saves the name " Femi". Dev opens Ben's page.
- Right answer: Ann, Carla, Ellen, Femi, since the list is in order of name and the space isn't drawn.
- What it did: Femi, Ann, Carla, Ellen. On the Neighbors screen, " Zed" likewise comes before Admin.

### For the owner to decide
README.md or NOTES.md names each of these gaps. I tried them, and they could hurt someone.
- **Should a new account be able to read everyone's ticks?** One that had just joined, and ticked nobody, read them all. So rule 10 hides nothing from anyone with a second email address, and it's why Ann's number for Ben differs from everyone else's.
- **Should a name be free as soon as it's given up?** Ben became "Ben K" and Dev at once became "Ben", with nothing to tell those who trust Ben. "Ben" with a Cyrillic "е" is accepted too, and the name "Ben or Carla" gave Ann "You → Ben or Carla → Grace", though neither trusts Grace.
- **Should a card warn of a disabled reviewer whom it leaves out?** Ann ticked Hugo, who was then disabled. His 1 star took her Ortiz & Sons from 4.7 to 3.8, and the card only said "And 1 more in this circle".
- **Should the queue know a removed business's other names?** I merged one listing into another and removed that. The first name was then added again with no warning.
- **Should a moderator be able to clear up after a spammer in one step?** Ten accounts added 490 listings. Disabling an account leaves its listings in the directory, and they're removed one at a time. With 240 of them removed and the other 250 waiting among 500 ordinary ones, the queue drew 60,000 warnings and took 8 seconds to open. A disabled asker's request can't be deleted either, so an abusive one returns if they're enabled within its 30 days.

### Noticed, and not counted as bugs
- The map shows a name's first word, so a neighbor called "You Tan" is a second "You" there.
- A phone of over 30 bytes, such as "555-0101 (office) or 555-0102 (cell)", is refused with "Enter a phone number with at least 7 digits".
- Changing a listing's trade isn't refused when the name of one of its merged duplicates is already listed in the new trade.

### What I tried
- **The built server,** with 300 neighbors (50 disabled), 500 businesses and 5,100 reviews. For 60 readers, every rating and its linking friends, and 900 lists of whom a neighbor trusts with their numbers, matched a model that I wrote apart from the code. In Chromium, the directory and a queue of 500 each opened in under 2 seconds.
- **Strangers, repeats and races:** a visitor, a disabled account and a neighbor on the moderators' queries; a moderator against an invited admin; joining over an invitation, and resetting an expired one; stars out of range and huge ids; and 16 calls at once that ask, tick, add one name or repeat one key.
- **Restarts:** the replies were the same after `kill -9`. A neighbor's address in ADMIN_EMAIL doesn't make them an admin, and the server refuses to start on a data file that's cut short.
- **The page:** ticks that were late, lost or offline; one review edited and deleted in two tabs; a business removed while it was being reviewed; adding, reviewing and recommending through a lost reply, a reload and a restart; and the longest texts at a phone's width.
