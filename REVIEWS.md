# Reviews

## 2027-01-08, of fe417e7
Three bugs, all in the page. None was found in the server's counts, limits, order or privacy.

### Bugs, worst first
Each was seen on the built server, in Chromium 156, with real key presses and clicks.

**1. Enter in "Several days" gives up the days, even if they were to be taken back.**
- Input: Twos has a size of 2, with Ava and Ben in it every day, and Cal is waiting for Wednesday, January 13. Ava has given up January 11, 12, 14 and 15. To take those back, her parent opens "Several days", types January 11 and January 15, and presses Enter in the date field.
- Right: nothing is saved. NOTES.md says "Enter in a date field presses neither button."
- Seen: the dialog closes with "Gave up 1 day: Wed, Jan 13". The director then grants Cal that day, and Ava can't get it back: "Not taken back (now needed for another child)". Enter does this in either date field, and at 360 pixels as at 1200. The test "Enter doesn't choose between giving up and taking back", which runs in the simulated browser, doesn't catch it.

**2. After a confirmed change to a child's dates, the director is told that it may not have been saved.**
- Input: Ava has given up January 20 through 22. Her director edits her, types a last day of January 21, presses Save, and then "Yes, change their days".
- Right: the form closes with no warning, as it does when no question is asked, since the change was saved.
- Seen: it's saved, but the page says "This page has changed, and your text may not have been saved. You had typed: “2027-01-21”". The notice stays through later saves. It came each of the three times that a typed date had to be confirmed, and not when only a weekday was unticked.

**3. On a phone, the page is too wide for someone who has several centers.**
- Input: an admin with two centers opens a child's calendar at 360 by 640, and presses "Several days". The center is named "Little Sunshine Early Learning Center".
- Right: the page and the dialog fit the screen. The ticket says that it "must be easy to use on a phone", for whoever can give up that child's days.
- Seen: the page is 533 pixels wide and scrolls sideways. The account link and Sign out are off the screen, and so are the dialog's right 70 pixels, with both date pickers' buttons, and Cancel. With "Riverside Children's Center" it's 472 wide on a screen of 390, for a director of two centers too. The sample's "Maple Street" makes each main screen 380 wide at 360. Parents, and directors of one center, aren't affected.

### For the owner to decide
Each of these was seen, and follows the ticket, NOTES.md or README.md, but could hurt someone.
- **A vacation that's called off can leave a day given up, with no warning.** Ava gives up March 8 through 12, and Maple closes on March 12. She takes the range back, and March 12 isn't named as kept. Maple reopens it, Cal is granted it, and she has lost it. Should a closed day be taken back too, or be named?
- **A day can count as given up though the family never gave it up.** Cal is granted March 9 at River, Maple closes that day, and his Tuesdays become regular. River then cancels and Maple reopens, and March 9 reads "Given up".
- **A hired substitute can let a grant past the real limit,** as README.md's first limit on substitutes allows. A room has four children and two teachers, at two children each. On March 9 one teacher is out and a substitute is added. The substitute is then hired, the day counts three teachers where two will come, and a fifth child is granted with no question.
- **"Can't fit" is said of a child who'll fit with one more teacher.** A room of size 8 has two children and one teacher, at two children each, and three requests wait. The third reads "Can't fit". Once the first is granted with a teacher, it reads "Fits with one more teacher". Should the teacher whom an older request needs be counted?
- **A day can be "needed for another child" when no other child has asked.** On a day that's short of a teacher, a family that gives it up by mistake can't take it back even at once.
- **A vacation passes over a granted extra day without naming it,** so the child still holds that place.
- **"Not joined" is shown only if neither address has an account.** A mistyped second address isn't marked, and nor is a parent who was invited and hasn't accepted.

### What was tried
- **In scenes:** ranges against closures, grants and teachers who are out; a grant that follows its child; an edit form and a desk left open over midnight; two people editing one child's plans, or one day's teachers; a lost reply to a confirmed save; a half-typed note, after a reload and in another family's dialog; joining with an invited address; and addresses with capitals, `+` and `'`.
- **On the built server:** strangers and visitors; a repeat, from another user and after a kill; 120 grants racing one range that's taken back, which left every day within its limit; two admins demoting each other; dates from year 0 to 9999; odd center names in mail; and refused and deferred mail among good mail. A second server on the same folder is refused. With its saved file cut in half, the server starts, and warns only in its log, which is the store's way.
- **At size:** with 40 full centers of 240 children, half of whom have left, a desk or a calendar with 130 waiting requests takes about a second. With 150 centers it takes 3 to 4 seconds, and a desk of 520 takes 13.
- **In Chromium:** asking, moving, granting, declining, canceling, enrolling and ranges; half-typed dates; Escape during a slow save; and the main screens at 360, 768, 1024 and 1200 pixels. The list of children fits at 1200.
- **Not tried:** other browsers, a real phone, and data saved by an earlier release.

## 2027-01-08, second review, of 747223c
No new bug was found. This review looked where the one above didn't. The code is the same, so that one's three bugs are still open, and its second was seen again.

### For the owner to decide
Each of these was seen on the built server, and follows NOTES.md, but could hurt someone.
- **A last day with the wrong year frees a child's place at once, with no question.** On January 8, 2027, Ava's director types June 30, 2026 for 2027. Ava has no requests and has given up no days, so it's saved, and she's marked "Left". Her place on January 20 is then granted to another child, and correcting the year is refused until a grant is canceled. Should a last day that's already past be confirmed?
- **A disabled account is still mailed about the child.** An admin disables Cal's parent, who is signed out. That address is then mailed the center and date of a granted day, and Cal's new regular days, until the director takes it off the list. An address that was invited and never accepted is mailed too. Should disabling someone stop their mail?
- **A change to a room can overfill coming days with no warning.** Threes has two children on Mondays, and a third starts on February 1. On Friday, January 8, its director lowers Monday's teachers from two to one, at two children each. Rooms reads "2 of 2" and the desk doesn't mention February 1, though it has three children for one teacher. The desk's four weeks begin on Monday, so on a Friday they reach 21 days ahead. Should saving a room name the first day that's over, as saving an enrollment does?
- **Undoing a slip in the usual teachers forgets a substitute.** A room has one teacher, and a substitute on Tuesday, January 19. Its Tuesdays are raised to two by mistake, and put back to one. January 19 now counts one teacher, and nobody is told.
- **Open desks keep the server busy while nobody does anything.** With 40 full centers and each desk open, it uses about 2 cores if each has 40 waiting requests, and 5 if each has 130. Held to one core, 6 and 21 of the 40 desks said "This page couldn't be brought up to date". Parents' calendars and saves stayed quick. README.md doesn't say what size of machine a chain needs.

### Blemishes that lose nothing
- Mary Ann and Mary Jane both read "Mary" in their parent's links.
- "Closed: Holiday" is so faint on a family's calendar that it's hard to read, in light and dark.
- A parent has a request open from "Extra days", for a date beyond the weeks shown, and someone else withdraws it. The dialog closes, and then opens by itself when they page to that date.

### What was tried
- **Upgrades:** data saved by a711f4b and by a50cead, each killed and then started as this release. The week, the desk, the history and a calendar were unchanged, and sessions lasted. An old tab's edit is refused, and doesn't wipe a last day. Going back to either release is refused once a last day is saved.
- **Mail, through a real relay:** one that hangs, with a kill and an upgrade before it answers, after which each mail came once; and a mail that lists over 120 dates.
- **Accounts:** an invitation through to a changed password; Back after signing out; a session that ends under an open form; signing in there as someone else; one address's code used for another; and addresses that only look like a parent's, which got no child.
- **Two people at once, in Chromium:** editing one room; a room removed under an open form and roll; rows that shift under "Unenroll"; a grant while the family has that day open; and teachers changed under "Have you found one more teacher?".
- **Also in Chromium:** double clicks on days and quick presses on a day's teachers; adding, removing and reordering planned changes; two-digit years; a kill between a question and its yes; 35 seconds offline; switching children after a range; bad addresses; searching the history; every time zone that the browser knows; and a phone with five children, long notes and a question about over 120 dates.
- **The rest:** ages of children born on a month's last day; removing the sample after a planned change; README.md's command for starting; and `stet release`, whose 183 tests passed.
- **Not tried:** other browsers and a real phone. Nor were `stet deploy docker`, out/backup and the check that `--verify` adds, which need Stet's extra tools.
