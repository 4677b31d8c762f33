# Notes

## Open questions
Each says what the app does today.
- **May a name have U+2028 or U+2029, which separate lines?** They aren't direction controls, but Chromium can draw them as nothing, so "B", U+2028, "en" passes for Ben. Ignoring them would let one stand in for a space in another font. So they're refused too, to keep rule 16.
- **Does "AB" with a zero-width space after it look like the same with " Co" added?** It used to, since the hidden character made the name long enough. The ticket says both that such characters make no difference and that what looked alike still does. The first wins, so it's treated as "AB" and "AB Co" are, which get no warning.
- **Should a request's page shorten its chains too?** The ticket has every chain whole except on a directory card. So in its close neighborhood, a request with 120 recommended businesses is 17 MB, and takes about 40 seconds to draw.

## Who may do what
- **A visitor** sees only the welcome screen, and can join or sign in. Anyone who confirms an email address may join.
- **A neighbor** reads the businesses, the reviews, the other neighbors' names and whom else they trust. They tick whom they trust, write their own reviews, add a business, and send the moderators a correction. They read the requests, ask their own, and answer other people's.
- **A moderator** also edits, closes, removes and merges listings, reads the corrections, and can delete anyone's request, but not close it. They see email addresses, and invite and disable neighbors. They see no more of anyone's trust than a neighbor does, and can't take down a single review.
- **An admin** also gives out roles, and can demote or disable any other admin.

## Rules that must always hold
1. Only I can change whom I trust.
2. Trusting someone never makes them trust me.
3. A business is rated for me by the nearest circle that has reviewed it: me, then the neighbors I trust, then the people they trust.
4. A reviewer counts once, at their shortest distance from me.
5. A farther circle never affects a rating when a nearer one has reviewed the business.
6. Every chain of names that I'm shown is real: each person in it trusts the next.
7. Only I can write, change or delete my review.
8. Only a moderator can change a listing once it's added.
9. Tidying never destroys a listing or a review.
10. No account is shown who trusts it.
11. Once I've joined, only I can change my name and street.
12. Only a moderator can disable or enable an account.
13. A neighbor can't add a listing while 50 of theirs are waiting for a moderator.
14. Disabling or enabling an account changes nobody's rating.
15. Until a removed business is put back or merged, only their authors see its reviews.
16. No neighbor can take a name that another account has, even by adding invisible characters, or if two people ask at once.
17. Every recommendation that's shown rests on its author's own current review, of 4 or 5 stars, of a business that's listed and not closed.
18. Nothing done to a request or a recommendation changes a review or a rating, or reveals to anyone which neighbors trust them.
19. Only I can ask or recommend in my name, and I can't ask while three of my requests are open, even from two tabs at once.
20. Everyone who's listed on a neighbor's page really is ticked by that neighbor, and is listed once.
21. The number in a neighbor's row is the number of names that their page lists for me.
22. Each friend who's named on a directory card really links me to that reviewer, and the names and the number add up to the chain on the business's page. The card's rating still comes from all the reviewers who count.

## Other rules
- A rating is the plain average of its circle's stars, from 1 to 5, to one decimal place. A half rounds up.
- A business that nobody in my circles has used has no rating for me. I can still read its reviews, which are marked as not counting.
- Nobody is asked before being ticked. The screen where I tick says that they may still find out, and that every other neighbor can see my tick.
- A neighbor has one review of a business, which they update after another job. A change moves its date forward, and never back, even if the server's clock has been set back.
- Businesses are in order of the circle that rates them, then the rating, then how many reviewers count, then the name. So one that I gave 1 star comes before one that a friend gave 5. Reviews are in order of circle, and then newest first.
- If several friends link me to a reviewer, the chain names them all, except on a directory card. That names the first three, in order of name, and counts the rest: "You → Ben, Carla, Dev, or 2 more → Grace". A disabled friend who's only counted there isn't marked. Someone with no chain is marked as outside my circles, whatever their name or street says.
- A business has one trade, and a name that's already listed in that trade can't be added again, or given to another listing by a moderator. Capitals, extra spaces, the kind of apostrophe and invisible characters make no difference, and U+2800, the empty Braille cell, counts as a space. Putting a listing back or separating it is never refused, so that can leave two with one name.
- A new or changed name, of a person or a business, is refused if it has one of Unicode's twelve invisible direction controls, or U+2028 or U+2029, which separate lines. The form says why. Hebrew and Arabic letters are accepted. A listing's saved name stays, and a moderator can still correct the rest of it.
- A phone is a call link only if it has 7 to 15 digits, and otherwise only ASCII spaces, hyphens, dots, parentheses and one leading "+", which only spaces may come before. Anything else that the form accepts is shown as plain text, as typed.
- A new listing shows at once, and is in the moderators' queue until one of them passes or changes it.
- A search for a business needs each of its words, in any order, apart from capitals and accents. A trade's name with "s" added finds that trade. In both the search and the listing, "&" counts as "and", and apostrophes are ignored. That goes for the directory, for choosing a business to review, and for choosing the listing to keep in a merge.
- A closed business is only found by a search, and can still be reviewed. A removed one is hidden until a moderator puts it back or merges it into another.
- A removed business may be added again. If a waiting listing looks like removed ones that aren't merged, by name or phone, the queue names each, says that it was removed, and links to it. That's as well as any listed lookalike.
- Two listings look alike, in the queue and on Add a business, if their names count as the same, however short. They also do if one name is in the other and has four bytes or more, apart from capitals, accents, spaces, apostrophes, hyphens, dots and commas, and with "&" as "and". Invisible characters make no difference. Two phones look alike if, going by digits alone, the last seven of either appear in a row in the other. With nothing typed, nothing is suggested.
- My review of a removed business stays under Your reviews, after the others, newest first, marked "No longer listed". I can delete it there, but not change it, and it isn't in my count of reviews. Of the listing, I see only its name and trade.
- After a merge, the listing that's kept has both sets of reviews, and is found by both names. But one that's merged while it's removed keeps its name hidden, since that may be why it was removed. A moderator who wants the name found puts it back first. If someone reviewed both, only their newer review shows and counts, and deleting it deletes both, which they're told first.
- A merge can be undone. Each review then goes back to the listing that was shown when it was first begun. A listing that has duplicates can't itself be merged until they're separated.
- Only moderators read a correction. A neighbor can have one waiting for each business.
- A marker on the map has the first word of a name, cut short if it has over seven letters, and the initial of its second word. If two markers would cover each other's names, they're all drawn as dots.
- A neighbor can change their name and add their street, and every neighbor sees both.
- When someone joins, is invited or changes their name, it's refused if another account has it, even a disabled or invited one. Names are compared as businesses' are. "You", any name with "→" and one of only invisible characters are refused too. The form says why, and suggests adding an initial to a name that's taken.
- Someone who's joining only learns that their name is taken once their code is right. They can then choose another, with the same code.
- A saved name stays, even if it would be refused today, and its owner can still change their street. Any change to it is checked, even of its capitals. An admin whom the settings add is called "Admin", even if that's taken.
- Someone who was invited isn't listed, and can't be trusted, until they accept. Until then, inviting them again can correct their name.
- A disabled neighbor's ticks and reviews stay. Readers whose circles include them see them marked "Account disabled" until they're enabled: in every chain that names them, as a reviewer or a link, on their reviews and recommendations, in the list of neighbors, among those whom a neighbor trusts, on the map and on their page. Everyone else no longer sees them, their reviews or their recommendations, and they aren't in the number that a neighbor trusts.

### Whom a neighbor trusts
- A neighbor's page lists the people they trust, in order of name, with how many there are, whether or not I've ticked them. Each name links to that person's page, and has my own chain to them, or "Outside your circles". If there are none, it says so.
- I'm never listed or counted (rule 10). Everyone else's page says that, in the same words whether or not they trust me. If Ben trusts Ann and three others, Ann reads "trusts 3", and everyone else "trusts 4".
- The list is beside the reviews on a wide screen. On a phone it comes after them, and a link at the top leads to it.
- My own page has the list too, and Your reviews links to that page.
- Each row on the Neighbors screen has the same number after the count of reviews, as in "2 reviews · trusts 3". It shows no zero.

### Requests and recommendations
- A request has a trade and what I need, in up to 300 characters that aren't all spaces or invisible. It can't be edited, and no mail is sent.
- It's open for 30 days of 24 hours, unless I close it sooner. It's never reopened, even if the server's clock is later set back. I or a moderator can delete it, with its recommendations. Closing and deleting both ask first.
- Anyone but the asker can recommend one business, of any trade, on an open request, if it meets rule 17. Another replaces the first, and they can withdraw it even once the request is closed.
- I'm offered the businesses that I can recommend, with the request's trade first. If I add or review one from a request, I'm brought back with that one on top, and nothing is recommended until I say so.
- A recommendation shows its author's current review. While it doesn't meet rule 17 it's hidden, and its author is told why. It belongs to the listing that was shown when it was made, and follows that into a merge and out again.
- Requests lists the open ones by the asker's circle and then newest first, and then my closed ones, by when they were asked, newest first. Each counts the recommendations that I can see. Anyone's closed request can be read by its link.
- The navigation counts the open requests from others in my circles on which I have no recommendation, shown or hidden. It shows no zero.
- A request has each recommended business once: by its nearest recommender's circle, then by most recommenders in that circle, then by name. Each has my usual rating, with all of its chains, and then its recommendations, in the order of reviews.
- A disabled neighbor's requests are hidden from everyone until they're enabled, so nobody can delete one or withdraw from it meanwhile. Their 30 days go on running.
