# Notes

No question about the spec is open. These are the rules that must always hold, and then the others that neither SPEC.md nor README.md gives.

## Rules that always hold
1. A grant never takes a room over its size or its limit per teacher, even when two are made at once. No later change to a room, its teachers or its children leaves a coming granted day over those limits.
2. No day is taken back into a room that has no free place, and the family isn't told why it has none.
3. Of the requests for one room and day, the oldest is granted or declined first. One that's asked again, or moved to a sister center or back home, goes to the back of the line.
4. Parents never see other families: no names, addresses, notes, absences or requests.
5. A child has only one place on a day. On each coming date they're a regular only in that date's room, and they're never both expected there and waiting for or granted that day anywhere. They have no place or open request outside their first and last days.
6. A closed day has no request that's waiting or granted.
7. A coming request that's waiting or granted is only deleted if its child is unenrolled.
8. Saving an enrollment ends no coming request, and forgets no coming day that was given up, unless the director confirmed that date. It only ends a request if the child then has that day at their own center, or it's outside their first and last days.
9. A planned date's arrival changes no coming day's count or requests.
10. A rise in the usual teachers never counts an added teacher on top of a new one.
11. A center that reads "Not appointed" gets a director only by an appointment.
12. A range changes nothing until the user chooses between giving up and taking back, and then only that child's days from its first date through its last. The page lists exactly the dates that changed. After a range is taken back, each coming day in it that was given up is either the child's again or named as not taken back.
13. Each person can do only what this table says.

| Who | Sees | Does |
|-|-|-|
| A visitor | The sign-in form | Creates an account, with a code that's mailed to them |
| A parent | Their own children's days and requests, and whether a day has space | Asks for an extra day, withdraws that, gives up a day or several, and takes them back |
| A director | Their centers' rooms, children and requests, and whether a sister center has space | Keeps those records, grants, declines and cancels, and does what a parent can for a child who's enrolled there |
| An admin | Everything | Adds centers, invites people, gives roles, appoints directors, and does what any director can |

## Other rules

### Days and requests
- Care is by the whole day, Monday to Friday. A day can be planned from 26 weeks ahead until midnight on that day, in the center's time zone.
- A child has one request for each day, and asking again or moving it replaces it. A family can ask for a day that's full, or one that they gave up and can't take back.
- Every request says how it fits, even for a day that the family gave up and can't take back. That's worked out as if the older requests for its room and day will be granted.
- The desk lists all of a center's requests oldest first, whatever their rooms and days.

### Giving up and taking back
- SPEC.md's "needed for another child" means that the room has no free place that day, be it for a grant, an enrollment or a teacher who's out. Every screen and refusal gives that one reason. That day's dialog names a sister center that has space, but doesn't say how the day would fit.
- A family can't take a day back while they have a request open for it. Another family's request that only waits doesn't stop them. A closed day can only be taken back as part of a range.
- A range passes over the dates that it has nothing to do on, such as weekends and days that are already as asked. It takes back days however they were given up. If it's refused, the message says which date is wrong and why.
- After a range, the page lists the dates that changed or says that none did, and names apart each day that stays given up, with the reason. The list stays above the calendar until it's dismissed, or a day or another range is opened. In a range's form, Enter in a date field does nothing, and Enter on a button presses it.

### Sister centers
- A sister center is named when a request doesn't fit now. It has to have a room for the child's age on that day, with a place left after its own requests and no added teacher. A room's ages are used for nothing else, so a director can enroll a child of any age in it.
- When a visitor's waiting request doesn't fit now, that desk and the family's calendar name the child's own center and that date's room first, and the family can move the request home. The center has to be open that day, and the room has to have such a place, whatever its ages.
- A note goes with a moved request. When there's a note, the offer to move says so.
- A sister center's director sees a visitor's name, age, center and the note that was sent to them. That center keeps the name and that one request's notes for its history, even if it was withdrawn or declined, until the family moves the request or asks again elsewhere.

### Rooms and teachers
- A director's record that overfills a day with no grant is saved and flagged.
- A day's teachers are saved as so many more or fewer than usual. When a weekday's usual teachers go up, each coming day with added teachers, closed or not, counts the greater of what it had and the new usual number. A day with teachers out stays that many short of the usual number. Lowering the usual number lowers each day by as many.
- A grant only adds a teacher if that brings the room to the number that the director confirmed. If the day's teachers have changed since, and one more is still needed, they're asked again. The teacher stays if the grant is given back, and the desk then points that out.
- A room's usual week has no date, so it counts the children who are enrolled in it today. Every other count, fit, roll, warning and offer uses the room and regular days that each child has on that date.
- A room can't be removed while it has a coming request that's waiting or granted, is a child's present room, or is named by a planned change. Having moved out of it doesn't stop that, but a child who has left does, until they're moved or unenrolled.

### Enrollment
- A child may have a first day and a last day, both included, and either may be past. Outside them nothing can be asked for, moved or given up, and their calendar reads "Not enrolled", even on a holiday. After the last day they're marked "Left", and keep their history until they're unenrolled.
- A child may have any number of planned changes. Each has a date after today, a room and regular days, and holds until the next. When its date comes at the center, it's the present enrollment. A change to the present room or regular days applies at once, up to the next planned change. To change centers, a child is unenrolled and enrolled again.
- These dates may be beyond 26 weeks, or on a day when the center is closed. A save is refused if it leaves the last day before the first, a planned change outside them, or two changes on one date.
- The list of children and the family's calendar show the first day if it's still to come, the last day, and each planned change.
- Saving an enrollment brings the child's coming dates into line with it:
  - A request at home follows the child to that date's room, and keeps its age in line. A grant that follows may take the place that an older request there waits for.
  - A request for a day that has become regular is withdrawn. If their own center is closed on that date, the request stays, and the date counts as given up.
  - A request outside the first and last days is withdrawn, at any center. That includes a day that's over at the child's own center, and not yet at the one that was asked.
  - A day that was given up stays so in a new room, and is forgotten if it's no longer regular.
- The director is first shown the dates on which a save would end a request or forget a given-up day, and saying no saves nothing. If another such date has appeared by the time they say yes, they're asked again. If all of those dates go away just as they press Save, nothing is saved, and they're told to try again. After any save, they're told the first open date within 26 weeks, if any, on which that child is expected in a room that's over its limits, and which room.

### People and mail
- Making someone a parent, or disabling them, ends their appointments. Only appointing them again gives a center back, also if an earlier release demoted or disabled them. An admin who is made a director keeps their appointments. Someone who is disabled can't be appointed.
- A parent's address can't have accented letters. A child is marked "Not joined" on the director's list if no listed address has an account.
- Parents who have an account are mailed when a request is granted, declined or canceled. A mail that's held up gives the latest answer, even if the room has been removed since.
- They also get one mail whenever an enrolled child's regular days, first day, last day or planned changes are edited, and none when a planned date comes. It gives the regular days, all of those dates and changes, and any dates that the director had to confirm, without the child's name. A mail that's held up past another change gives the latest too. It isn't sent to an address that's no longer listed.

### Screens
- From 360 pixels up, the page and its dialogs fit the screen, whatever a center's name. The name is only cut short at the top of the page, and the menu of centers has it in full. On a phone, that menu's button takes the place of the app's name.
- The list of children fits a window 1200 pixels wide, with no sideways scrolling.
