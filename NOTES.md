# Notes

## Open questions
- **May a family see how their request fits, for a day that they gave up and can't take back?** They do. They aren't told why the room has no free place, so that day's dialog doesn't say how it would fit. But they can still ask for it as an extra day, and SPEC.md has every request say whether it "fits with one more teacher" or "can't fit", from which they might guess the cause. The other choice is to show that only to the director.

## Rules that always hold
1. A grant never takes a room over its size or its limit per teacher, even when two are made at once.
2. No day is taken back into a room that has no free place, and the family isn't told why it has none.
3. No later change to a room, its teachers or its children leaves a coming granted day over the limits.
4. Of the requests for one room and day, the oldest is granted or declined first. One that's asked again, or moved to a sister center or back home, goes to the back of the line.
5. Parents never see other families: no names, addresses, notes, absences or requests.
6. A child has only one place on a day. They're never both expected in their own room and waiting for or granted that day anywhere.
7. A closed day has no request that's waiting or granted.
8. A change to a child's enrollment only ends a request if they then have that day at their own center, or it's outside their first and last days.
9. A coming request that's waiting or granted is only deleted if its child is unenrolled.
10. A rise in the usual teachers never counts an added teacher on top of a new one.
11. No change of enrollment ends a coming request, or forgets a coming day that was given up, unless the director confirmed that date.
12. A center that reads "Not appointed" gets a director only by an appointment.
13. On each coming date, a child is a regular only in that date's room. They have no place or open request anywhere outside their first and last days.
14. A planned date's arrival changes no coming day's count or requests.
15. A range changes only that child's days, and only from its first date through its last.
16. The dates that the page lists as changed by a range are exactly those that changed.
17. "Several days" changes nothing until the user chooses between giving up and taking back.
18. After a range is taken back, each coming day in it that was given up is either the child's again or named as not taken back.
19. Each person can do only what this table says.

| Who | Sees | Does |
|-|-|-|
| A visitor | The sign-in form | Creates an account, with a code that's mailed to them |
| A parent | Their own children's days and requests, and whether a day has space | Asks for an extra day, withdraws that, gives up a day or several, and takes them back |
| A director | Their centers' rooms, children and requests, and whether a sister center has space | Keeps those records, grants and declines, and does what a parent can for a child who's enrolled there |
| An admin | Everything | Adds centers, invites people, gives roles, appoints directors, and does what any director can |

## Other rules
- Care is by the whole day, Monday to Friday. A day can be planned from 26 weeks ahead until midnight on that day, in the center's time zone.
- A center's time zone can't be changed at an hour when that would bring back a past day that has a waiting or granted request.
- Making someone a parent, or disabling them, ends their appointments. Only appointing them again gives a center back, also if an earlier release demoted or disabled them. An admin who is made a director keeps their appointments. Someone who is disabled can't be appointed.
- A child's parents are whoever has an account with one of the two addresses that the director listed. An address with accented letters can't be listed. The director is shown whether a listed address has an account.
- Oldest first is for each room and day, though the desk lists all of a center's requests in that order.
- SPEC.md's "needed for another child" means that the room has no free place that day, be it for a grant, an enrollment or a teacher who's out. The refusal, the calendar, the day's dialog, a range's list and the advice before giving up all give that one reason. The dialog still names a sister center that has space. A request that only waits doesn't stop a day from being taken back.
- A director's record that overfills a day is refused if that day has a grant, and otherwise saved and flagged.
- Whether a request fits is worked out as if the older ones for its room and day will be granted.
- A family can ask for a day that's full, or one that they gave up and can't take back. They can't take a day back while they have a request open for it.
- "Several days" on a child's calendar gives up their regular days from a first date through a last, by their enrollment on each date, or takes back the given-up days there, however they were given up. It passes over weekends, dates outside the enrollment and days that are already as asked. Giving up passes over closed days too. It changes no request and sends no mail. The page then lists the dates that changed, or says that nothing did.
- Taking back a range treats a closed day as if the center were open, though that day can't be taken back alone. Closing or reopening a day takes nothing back.
- A range is taken back in part. A day stays given up if its room has no free place or the family has a request open for it, and the page names it apart from those that changed, with the reason. The list stays above the calendar until it's dismissed, or a day or another range is opened. Enter in a date field does nothing, and Enter on a button presses it.
- A range is refused, and saves nothing, if it ends before it begins, begins before today at the child's center, or ends more than 26 weeks ahead. The message says which. A range isn't remembered: each of its days is an ordinary given-up day.
- A child has one request for each day. Asking again, or moving it to another center, replaces it.
- A note goes with a moved request. When there's a note, the offer to move says so.
- A sister center is named when a request doesn't fit now. It has to have a room for the child's age on that day, with a place left after its own requests and no added teacher. The sample's centers and real ones aren't each other's sisters.
- When a visitor's waiting request doesn't fit now, that desk and the family's calendar name the child's own center and that date's room first, if it's open that day and the room has a place after its own requests, with no added teacher. That room's ages don't matter. The family can move the request home.
- A sister center's director sees a visitor's name, age, center and the note that was sent to them, but not their calendar, their enrollment's dates, their other notes or their parents' addresses. The offer of the way home does name the visitor's own room on that date.
- A sister center keeps a visitor's name and that one request's notes for its history, even if it was withdrawn or declined. That ends if the family moves the request or asks again elsewhere.
- A day's teachers are saved as so many more or fewer than usual. One who was added stays if the grant is given back, and the desk then points that out. Its warnings cover four weeks.
- When a weekday's usual teachers go up, each coming day with added teachers, closed or not, counts the greater of what it had and the new usual number. A day with teachers out stays that many short of the usual number. Lowering the usual number lowers each day by as many.
- A grant only adds a teacher if that brings the room to the number that the director confirmed. If the day's teachers have changed since, and one more is still needed, they're asked again.
- A director can cancel a grant. A room can't be removed while it has a request that's waiting or granted, is a child's present room, or is named by a planned change. Having moved out of it doesn't stop that, but a child who has left does, until they're moved or unenrolled.
- A child may have a first day and a last day, both included, and either may be past. Outside them the child counts nowhere, and nothing can be asked for, moved or given up. Their calendar reads "Not enrolled" there, even on a holiday. After the last day they're marked "Left", and keep their history until they're unenrolled.
- A child may have any number of planned changes. Each has a date after today, a room at their center and regular days, and holds until the next. When its date comes at the center, it's the present enrollment, and no mail goes.
- These dates may be beyond 26 weeks, or on a day when the center is closed. A save is refused if it leaves the last day before the first, a planned change outside them, or two changes on one date.
- Every count, fit, roll, warning and offer uses the room and regular days that each child has on that date. A room's usual week has no date, so it counts the children who are enrolled in it today.
- The list of children and the family's calendar show the first day if it's still to come, the last day, and each planned change. The list fits a window 1200 pixels wide, with no sideways scrolling.
- From 360 pixels up, the page and its dialogs fit the screen, whatever a center's name. The name is only cut short at the top of the page, and the menu of centers has it in full. On a phone, that menu's button takes the place of the app's name.
- A change to a child's present room or regular days applies at once, up to the next planned change. To change centers, a child is unenrolled and enrolled again.
- A save of an enrollment acts only on coming dates. Requests at home follow the child to that date's room and keep their age in line, and one for a day that has become regular is withdrawn. If their own center is closed on that date, the request stays, and the date counts as given up. A day that was given up stays so in a new room, and is forgotten if it's no longer regular.
- A save withdraws the requests outside the first and last days, at any center. That includes a day that's over at the child's own center, and not yet at the one that was asked.
- After any save of an enrollment, the director is told the first open date within 26 weeks, if any, on which that child is expected in a room that's over its limits, and which room.
- A grant that follows its child to a new room may take the place that an older request there waits for.
- Before a save of an enrollment ends a coming request, at any center, or forgets a coming day that was given up, the director is shown those dates and asked. Saying no saves nothing. If another such date has appeared by the time they say yes, they're asked again. If all of those dates go away just as they press Save, nothing is saved, and they're told to try again. Other changes need no question.
- A room's ages are only used to find sister centers, so a director can enroll a child of any age in it.
- Parents who have an account are mailed when a request is granted, declined or canceled. A mail that's held up gives the latest answer, even if the room has been removed since.
- Whenever an enrolled child's regular days, first day, last day or planned changes are edited, the parents who have an account get one mail. It gives the regular days, all of those dates and changes, and any dates that the director had to confirm, without the child's name. A mail that's held up past another change gives the latest too. It isn't sent to an address that's no longer listed.
