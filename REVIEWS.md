# Reviews

## 2027-01-08, of 66a66bc
I found four bugs, all to do with names. I found no wrong rating or chain, no lost data, no panic, and no way to change what's someone else's. The people below are those of `elm_street()`.

### Bugs, worst first
**1. One neighbor can still pass for another, by adding an invisible character.**
- Input: under Your account, Dev changes his name to "Ben" followed by U+2800, the empty Braille cell. Carla changes hers to U+202E, the right-to-left override, followed by "neB". Hugo changes his to "You" followed by U+2800. Ann opens Ortiz & Sons.
- Right answer: all three are refused. Rule 16 says that nobody can take another's name, and NOTES.md that "You" is refused and invisible characters make no difference. The app itself refuses a name of only U+2800 as invisible. README.md's limit is about letters that look alike, and these have the same letters.
- What it did: it saved all three. In Chromium, Ann's rating lists "You → Ben" three times, two reviews that Ben never wrote are signed with that chain, Femi's chain is "You → Ben or Ben → Femi", and Hugo's review is signed "You", beside "Outside your circles".
- Businesses have the same hole. "Drip Stop" followed by U+2800 is listed as a plumber beside Drip Stop, and so is a business whose whole name is U+2800.

**2. A removed business can come back under the same name, with no warning to the moderators.**
- Input: a moderator removes "ABC", "A-1", "J.R." and "Cowboy Pipes". Dev adds the first three again, exactly as they were, and the fourth with U+200B, a zero-width space, after "Cow". He gives no phones.
- Right answer: each row in the queue says "Looks like …, which was removed". NOTES.md promises that for a listing that looks like a removed one by name, and these read exactly the same.
- What it did: none of the four rows has a warning, so a moderator would pass them, without their bad reviews. "Cowboy Pipes" with a soft hyphen there does get one.

**3. After a removed business is merged, its name finds nothing.**
- Input: Ben gives Cowboy Pipes 1 star. A moderator removes it, and later merges it into Honest Drains. Ann searches for "cowboy".
- Right answer: Honest Drains. NOTES.md says that the listing that's kept "is found by both names", and that a removed one is only hidden until it's put back or merged.
- What it did: "No business matches that." Honest Drains has Ben's review, but no "Also known as". "Cowboy Pipes" can then be added as a new plumber with no reviews, and the queue gives no warning. If the name is meant to stay hidden, NOTES.md should say so.

**4. A space before a name puts it first in the list.**
- Input: Femi saves the name " Femi". Dev opens Ben's page.
- Right answer: Ann, Carla, Ellen, Femi, since the list is in order of name and the space isn't drawn.
- What it did: Femi, Ann, Carla, Ellen. On the Neighbors screen, " Zed" likewise comes before Admin.

### For the owner to decide
README.md or NOTES.md names each of these gaps. I tried them, and they could hurt someone.
- **Should a new account be able to read everyone's ticks?** One that had just joined, and ticked nobody, read them all. So rule 10 hides nothing from anyone with a second email address, and it's why Ann's number for Ben differs from everyone else's.
- **Should a name be free as soon as it's given up?** Ben became "Ben K" and Dev at once became "Ben", with nothing to tell those who trust Ben. "Ben" with a Cyrillic "е" is accepted too, and the name "Ben or Carla" gave Ann "You → Ben or Carla → Grace", though neither trusts Grace.
- **Should a card warn of a disabled reviewer whom it leaves out?** Ann ticked Hugo, who was then disabled. His 1 star took her Ortiz & Sons from 4.7 to 3.8, and the card only said "And 1 more in this circle".
- **Should the queue know a removed business's other names?** I merged one listing into another and removed that. The first name was then added again with no warning.
- **Should a moderator be able to clear up after a spammer in one step?** Ten accounts added 490 listings. Disabling an account leaves its listings in the directory, and they're removed one at a time. With 240 of them removed and the other 250 waiting among 500 ordinary ones, the queue drew 60,000 warnings and took 8 seconds to open. A disabled asker's request can't be deleted either, so an abusive one returns if they're enabled within its 30 days.

### Noticed, and not counted as bugs
- The map shows a name's first word, so a neighbor called "You Tan" is a second "You" there.
- A phone of over 30 bytes, such as "555-0101 (office) or 555-0102 (cell)", is refused with "Enter a phone number with at least 7 digits".
- Changing a listing's trade isn't refused when the name of one of its merged duplicates is already listed in the new trade.

### What I tried
- **The built server,** with 300 neighbors (50 disabled), 500 businesses and 5,100 reviews. For 60 readers, every rating and its linking friends, and 900 lists of whom a neighbor trusts with their numbers, matched a model that I wrote apart from the code. In Chromium, the directory and a queue of 500 each opened in under 2 seconds.
- **Strangers, repeats and races:** a visitor, a disabled account and a neighbor on the moderators' queries; a moderator against an invited admin; joining over an invitation, and resetting an expired one; stars out of range and huge ids; and 16 calls at once that ask, tick, add one name or repeat one key.
- **Restarts:** the replies were the same after `kill -9`. A neighbor's address in ADMIN_EMAIL doesn't make them an admin, and the server refuses to start on a data file that's cut short.
- **The page:** ticks that were late, lost or offline; one review edited and deleted in two tabs; a business removed while it was being reviewed; adding, reviewing and recommending through a lost reply, a reload and a restart; and the longest texts at a phone's width.

## 2027-01-08, second review, of 17af0bf
I looked where the first review didn't, and found three more bugs. Its four are still open, since the code hasn't changed. I found no wrong rating or chain, no lost data, no panic, and no way to change what's someone else's. I saw each bug in Chromium, on the built server.

### Bugs, worst first
**5. The directory gets slow, and then won't open, for a reader whose friends trust the same reviewers.**
- Input: 300 neighbors and 500 businesses, each reviewed by 10 of a group of 150. The reader ticks the 149 others, who each tick all of that group. Then the reader opens the first screen.
- Right answer: the directory, within a few seconds. README.md gives these sizes as ones that the app handles. It says that 500 businesses with 5,000 reviews that all count make 750 KB, and it measures two other screens with 150 chains that each go through 150 friends.
- What it did: the first screen and Add a business only say "Something went wrong.", even after a restart. The server answers 507, "this needs more than a request's memory limit". Nothing tells the reader that unticking people would help. One of their friends, who ticks the reviewers directly, gets the same businesses in 785 KB.
- It takes an unusually close neighborhood to fail, but it's slow well before that. These times are from opening the page until it's drawn, over loopback:

| Friends | Reviewers that each ticks | Reply, before compression | Time |
|-|-|-|-|
| 20 | 20 | 1.9 MB | 3 s |
| 50 | about 55 | 8.5 MB | 6 s |
| 60 | 150 | 26 MB | 12 s |
| 100 | 150 | 42 MB | 21 s |
| 140 | 150 | 59 MB | 27 s |

**6. A phone that's followed by an extension, or by any other digit, isn't recognized as the same phone.**
- Input: a moderator removes Cowboy Pipes (555-0199) and Shady Roofs (555-0188). Dev adds Honest Drains with "555-0199 ext 2", and Fine Tiles with "555-0188 (24 hours)". The moderator opens Tidy up.
- Right answer: each row says "Looks like …, which was removed". NOTES.md promises that for a listing that looks like a removed one by phone, and these have the same number. An area code before the number does get the warning.
- What it did: neither row has a warning, so a removed business passes under a new name. Nor is there one if the removed listing has "555-0188 / 555-0187" and the new one "555-0188".
- Add a business misses it too. "555-0102" brings up "Is it already listed? Ortiz & Sons", and "555-0102 ext 2" brings up nothing.

**7. A street in Hebrew or Arabic scrambles the numbers in its owner's row.**
- Input: Ben, who has 3 reviews, gives his street as "רחוב הרצל". Ellen, who has 12, gives "Elm St" followed by U+202E, the right-to-left override. Ann opens Neighbors.
- Right answer: the street, and then "3 reviews · trusts 3" or "12 reviews · trusts 1", as NOTES.md has it. The app already keeps such names in order in a chain.
- What it did: from left to right, Ben's row has "3 ·", then the street, then "reviews · trusts 3". So his count reads as a house number, and "reviews" has none. His own page does the same, and so does an Arabic street. Ellen's row reads "Elm St1 stsurt · sweiver 21 ·".

### For the owner to decide
NOTES.md names each of these gaps. I tried them, and they could hurt someone.
- **Should a moderator be able to take down one review?** Hugo, whom Ben had ticked, wrote an abusive one and was disabled. Ann could still read it, and the admin no longer could. Hugo can't sign in to delete it, so a moderator can only hide it by removing the business.
- **Should I be able to undo unticking a disabled neighbor?** Ann unticked Dev while he was disabled. Ticking him again was refused with "That neighbor isn't here.", so one slip takes his reviews and his ticks out of her ratings until he's enabled.
- **Should two listings with one name be told apart when merging?** Putting one back left two called Ace Plumbing, one of them closed. Listing to keep offered "Ace Plumbing (Plumber)" twice, with no phone or status. I chose the first, which was the closed one, and nothing warned me.
- **Should two phones with a space between them be a call link?** "555-0101 555-0102" meets the rule, and its button dials 55501015550102.

### Noticed, and not counted as bugs
- A correction that's waiting when its listing is merged still leads to the duplicate. Fixing the phone there says "The details are saved.", but neighbors see the kept listing's old phone. The kept listing's Tidy page doesn't show the correction.
- Lookalikes aren't matched against a listed business's merged duplicates. After "Luis the Plumber" was merged into Ortiz & Sons, "Luis the Plumber Inc" with his phone got no hint in the form or the queue.
- An invitation as an admin still works after the admin who sent it is disabled. It does show under Accounts.
- A search for "plumbers" finds no plumber, "Joes" doesn't find Joe's Plumbing, and "ortiz and sons" doesn't find Ortiz & Sons.
- A comment of one letter and 2,000 combining marks runs out of its card, and makes the page scroll sideways.

### What I tried
- **Requests:** 3,000 random steps of ticks, reviews, merges, statuses, disabling, asking, recommending and `kill -9`, on the built server. Each request's businesses, ratings, recommenders and order, and the navigation's count, matched a model that I wrote apart from the code. In a scene, a request also expired on a page that was open.
- **Odd text:** 31 texts, such as NUL, a byte order mark, line breaks, emoji and HTML, as names, streets, reviews, corrections and needs. None broke another reader's page, or kept a moderator from editing or removing the listing.
- **Accounts:** invitees who were disabled, promoted or invited again; links after disabling or a new password; two admins who disable or demote each other at once; a moderator demoted with Accounts open; and another person signing in after a session ended.
- **The page:** Back with a dialog or a form open, double clicks, two moderators on one listing, a comment at its limit, odd addresses, and eleven screens at 320, 768 and 900 pixels.
- **Running it:** an upgrade from 89c6310 with names that are refused today, going back to that build (which refuses, and loses nothing), an invitation-only build, and a mail relay that was down, slow or refusing.
- **Not tried:** backups and the Dockerfile, since `stet deploy` needs a tool that this toolchain lacks. `stet release` passed, but couldn't verify, for a like reason.
