// Who may do what. A handler says which role it needs by the type of its first parameter.
import json { Json }
import server/http
import server/verbs

// Each role may do all that the earlier ones may. A member is stored with their role's position, so
// don't reorder these.
pub type Role = observer | operator | engineer | admin
pub Role is Json

// Reads everything.
pub type Observer = http.SignedIn<Text>

// Takes satellites through their steps.
pub type Operator = verbs.HasRole<Text, 1>

// Writes procedures and timetables, and decides what each satellite runs.
pub type Engineer = verbs.HasRole<Text, 2>

// Adds and removes members. main.stet sets this as the server's staff role.
pub type Admin = http.Staff<Text>
