# One Extra Day, Please

This is a web app for a chain of daycare centers, written in Stet. Families ask for extra days of care, and give up days that they won't use. The app finds room for one family in another's absences, and shows the director when one more child would need another teacher.

- **Parents** have a calendar for each child. They ask for an extra day, give up one that they won't use, or move a request to a sister center that has space, or back home. With **Several days** they give up a whole vacation, or take it back.
- **Directors** answer requests oldest first, each with a drawing of its room. They also have a board of the week, and keep the center's rooms, children, teachers and holidays. They can give a child a first day, a last day, and planned changes of room and regular days.
- **Admins** add centers, and invite and appoint directors. Any admin can demote or disable another.

## Starting it
You need Stet, and Node 22.15 or later. Run this in the project's folder:

    ADMIN_EMAIL=you@example.com ADMIN_PASSWORD=choose-a-password stet run --watch

Open http://127.0.0.1:8081, and sign in with that address and password. With no mail settings, mail is printed in the terminal, including the code that a parent needs to join.

## An example
In this example one child gives up a day, another is granted it, and the first then can't take it back.

1. Press **Load a sample chain**. You're now the director of three centers, and the parent of Chloe Patel. Her room at Maple Street is full on Wednesdays.
2. Press **Chloe** in the menu, choose next week's Wednesday, and press **Give up this day**. The day reads "Given up".
3. Press **Children**, and then **Amara Okafor**, who is in the same room. A director can ask on a family's behalf. The same Wednesday reads "Has space", so choose it and press **Ask for this day**.
4. Press **Requests**. Amara's request is last, since it's the newest. It reads "Fits now" and "Chloe Patel gave up this day." Press its **Grant**.
5. Press **Chloe** again. That Wednesday now reads "Room has no free place". Choose it, and you're told "The room has no free place that day, so it can't be taken back."

When you've finished, press **Centers** and then **Remove the sample**.

## Limits
- A day's teachers are saved as one number, so a day with one teacher out and one substitute added reads "As usual". If that substitute is then hired, the day rises with the usual number, and is one too high until the director lowers it.
- Days on which an earlier release counted a hired substitute twice aren't corrected, since they look just like days with a real one. A director who raised a room's usual teachers in that release should look over its coming days.
- Raising the usual teachers and putting them back can forget a substitute.
- The desk's warnings cover four weeks, and saving a room doesn't warn of a day that it overfills beyond those.
- A last day that's already past is saved with no question, unless a request or a given-up day is at stake.
- A disabled account is still mailed about a child, until the director takes its address off the list.
- Stet's pages are experimental, and no browser but Chromium has been tried.

## What's proved, and what's only tested
NOTES.md has the rules. `stet prove --thorough` proves the claims about them, and `stet test --thorough --scripts` runs the tests, some of which need Chromium. The proofs are all about the server, and share these gaps:
- They trust Stet's store and sign-in, and say nothing of a call that panics, which saves nothing.
- A parent is any account that has one of the child's two addresses, whatever its role. That an account's saved address is the one that its owner confirmed is only tested.
- A coming day is today or later at the center. Working out the center's date is only tested, and a day that's over isn't protected from later changes.
- A room's limits go by the teachers who are recorded, which can be too many, as "Limits" says.

### Proved, and also checked before each change is saved
These are rules about changes, so they don't vouch for what was already saved. Loading the sample is only checked, since it calls `skip_proof`.
- A grant leaves its room within its size and its limit per teacher.
- A day is only taken back if the room is then within those limits.
- No later change to a room, its teachers or its children leaves a coming granted day over the limits. Each such change tests its own result on every call, and is refused if it's over.
- When a room's usual teachers go up, a coming day counts no more than it did before or the new usual number, whichever is greater.
- A child is never both expected in their own room and waiting for or granted that day, there or at a sister center.
- A child has no coming request that's waiting or granted outside their first and last days, at any center.
- Editing an enrollment only ends a request if the day is now outside the child's first and last days, or their own center is open and now expects them that day.
- A request isn't granted or declined while an older one waits for the same room and day. One that's new, asked again or moved to another center goes to the back of the line. A grant that follows its child to another room doesn't wait in that room's line.
- A coming request that's waiting or granted is only deleted when its child is unenrolled, and never with a room.
- A center can't close on a day for which it has a waiting or granted request, and takes none for a closed day.
- A new time zone is refused if it would bring back a past day that has a waiting or granted request. Finding those requests is only tested.
- Only an admin changes a center's details.
- Only a center's director or an admin changes its rooms, teachers, holidays and enrollment, or grants, declines and cancels its requests.
- Only a child's parents, their own director or an admin asks for, withdraws, gives up or takes back that child's days.

### Proved
**Counts and fits**
- A room's count is exactly its regulars on that date who haven't given it up, and the children granted it, visitors included. Its teachers are that weekday's usual number, with any who were added or are out that day.
- A regular is a child who is between their first and last days, and has that room and weekday once the changes planned up to that date are applied. Nobody is a regular in two rooms on one day.
- When a planned change's date comes, no child's room or regular days change on any coming date. Nothing is saved then, so no request changes either.
- Given a room's numbers, "fits now", "fits with one more teacher" and "can't fit" are each said exactly when they're true. The desk and the calendar first add the older requests to those numbers, and that step is only tested.
- A grant isn't refused for lack of space if the child fits. No teacher is added needlessly, or beyond the number that the director confirmed.
- A real child is never offered one of the sample's centers, nor a sample child a real one. A visitor may also be offered their own room for that date, and that it's at their own center is only checked, as below.

**Editing an enrollment**
- An edit ends no request, and forgets no day that was given up, unless the page sent that date as confirmed. That the page asks the director about just those dates, and waits for a yes, is only tested.

**Several days**
- A range is accepted exactly when it's from the child's parents, their director or an admin, and runs forward from today or later to at most 26 weeks ahead.
- It changes nothing but that child's given-up days, from its first date through its last. The dates that the server reports as changed are exactly those that changed.
- Giving up a range gives up each of the child's regular days in it on which their center is open.
- Taking one back returns each regular day in it that was given up, even a closed one, unless the room has no free place or the family has a request open for it. The server reports every day that it kept, with a reason that's true.

**Who sees what**
- A child's calendar is refused to all but their parents, their own director and admins.
- A center's desk, history, week, rolls, rooms, children and warnings are refused to all but its director and admins.
- A child's name, birth date and notes are only read for their parents, their own director and admins. A sister center's director also gets the name and birth date while the child has a request in that center's records, and only that request's notes. This trusts the server's code to say truly who is asking.
- "Parents never see other families" is proved only that far. That nothing else on a parent's screens gives another family away is only tested.

### Checked before each change is saved, but not proved
- Only an admin changes the name or address that's saved for someone else.
- A room's center, a child's room, an absence's child, and a request's room and child all exist.
- A planned change names a room at the child's own center.

### Only tested
- The server accepts what it should, and the desk, the calendar and the rolls show the right children, fits and sister centers. Generated steps are compared with a plain model of two centers, with visitors, starters, leavers, planned changes, changes of room, regular days and usual teachers, closures and ranges.
- A request at home goes to that date's room and follows the child. A save refuses dates that make no sense, and the director is told afterward of a day that's over the limits.
- Only an admin gives roles, invites people and disables them, and a center only gets a director by an appointment. Generated steps try each way of demoting and restoring someone, with what earlier releases saved.
- The rules above leave no gap between them. They're tried on generated edits that the app itself never makes.
- What someone is allowed to see doesn't give away another family, or show a sister center a visitor's calendar, dates, other notes or parents. Each test is played twice with a different secret: who is enrolled, away, asking, granted or declined, and each note and reply. A parent can tell that a day has gained or lost space, but not through whom. A sister center that offers a visitor the way home sees their room for that date.
- A family is told the same thing about a day that they can't take back, whatever has taken its place. If they then ask for it as an extra day, they see how that request fits, as for any other.
- The right mail goes to the right parents, and a range sends none.
- Dates and refusals are worded as they should be, and the rules hold through races, lost replies and restarts.
- The screens show and send what they should, such as the dates listed after a range and which button was pressed. A form that's saved closes with no warning, and the example above runs as shown. Most of those tests use a simulated browser, which can differ from a real one. Those of Enter in "Several days", and of fitting a screen from 360 pixels up, use Chromium.

## The code
Start with src/records.stet and src/state.stet, which have the data and the list of rules, and share/occupancy.stet, which has the arithmetic. src/access.stet says who may see what. src/rights.stet, src/headcount.stet, src/rescheduling_proofs.stet and src/range_rules.stet never run. They restate who may see what, the counting, saving an enrollment and ranges for the proofs. The other files in src/ serve the screens in site/src/, and the .tests files beside them play those screens against the server. Run `stet accept` after changing a saved type.

The page uses Stet's look, data tables, dialogs, menus, tabs and toasts. The calendar and the boards of days aren't data tables, since there's nothing in them to sort or filter. The time zone is a plain select and not a combobox, since it starts at the device's own and seldom needs changing. The question before an enrollment is saved is an `AlertDialog` inside its form, and not `dialog.confirm`, so that the page knows that a yes has saved what was typed. The dots have a legend in place of tooltips, so that they can be read on a phone.

## Putting it online
For a hosting service, run `stet release --verify --target x86_64-linux-gnu` and then `stet deploy docker`, which adds a Dockerfile and out/backup. Ship everything in out/, and give it these settings. `stet doc DEPLOY BACKUPS` has the rest.
- HOST=0.0.0.0 serves other machines, and PORT is 8080 by default. HOSTS lists the names that people call it by, separated by commas, such as notes.example.com or a router's nas.lan or nas.fritz.box. The server refuses any other, apart from an address or a local name such as localhost.
- STET_BEHIND_PROXY=https says that a proxy in front of it handles TLS. With no proxy, as on a local network, set it to `none`. Passwords and cookies then travel unencrypted.
- DATA is the folder that it saves in, which has to be on a disk that lasts. After the first start, set DATA_THERE=1, so that it won't start empty if that disk is missing. Back it up with `out/backup --from FOLDER --to NEW_FOLDER`, and never with cp.
- ADMIN_EMAIL and ADMIN_PASSWORD add an admin. Use an address that's yours, since its mail can reset the password. If no admin can sign in, a new address adds another.
- SMTP is the mail relay's HOST:PORT, and SMTP_LOGIN is user:password@HOST if it needs a login. MAIL_FROM is the sender's address, and SITE_URL is where a mail's links lead.
