# Procedures Across Short Passes

Operators can talk to a satellite only during a *pass*, the few minutes when it's over a ground station.
A procedure, such as venting a tank, may need several passes, and it mustn't be cut off with a valve left
open. So the engineer who writes it marks the *safe points*, where the spacecraft can be left as it is.
The steps from one safe point to the next are a *stretch*.

This HTTP service guides operators through such procedures. From a timetable of passes and the readings
that they type, it either offers the next step, or says to hold, why, and until when. It only starts a
stretch that will reach a safe point before the pass ends. It also keeps each satellite's place, forecasts
when a procedure will finish across the constellation, and plans the work around the operators' shifts.

## Taking a satellite through a procedure

Build the server, and start it with a first admin:

    stet build
    ADMIN_NAME=ann ADMIN_PASSWORD='a long password' tmp/main

It listens on 127.0.0.1:8080 (`HOST`, `PORT`) and saves in data/ (`DATA`). Waits and passes go by the
machine's clock, so keep that synchronized. The rest goes in another shell, and needs curl, Python and
GNU date. Sign in, and add a satellite with one pass now and another in 50 minutes:

```sh
api() { curl -s "127.0.0.1:8080$1" -H "Authorization: Bearer $TOKEN" -X "${2:-GET}" ${3:+--json "$3"}; echo; }
field() { python3 -c "import json, sys; print(json.load(sys.stdin)$1)"; }
advice() { python3 -c "import json, sys; print(json.dumps(json.load(sys.stdin)['advice']))"; }
utc() { date -u -d "$1" +%FT%TZ; }

TOKEN=$(curl -s 127.0.0.1:8080/login --json '{"name": "ann", "password": "a long password"}' | field '["token"]')
api /satellites POST '{"name": "aurora"}'
api /satellites/aurora/passes PUT '{"passes": [
  {"station": "Svalbard", "start": "'$(utc now)'", "end": "'$(utc '8 minutes')'"},
  {"station": "Troll", "start": "'$(utc '50 minutes')'", "end": "'$(utc '59 minutes')'"}]}'
```

This procedure has two stretches. The first checks a valve, and heats it if it's below 5 C. After a wait
of ten minutes, the second opens and closes it. Start it on the satellite, and do its first step:

```sh
PROCEDURE=$(api /procedures POST '{"title": "Vent the tank", "steps": [
  {"name": "check", "instruction": "Read the valve temperature.", "duration_seconds": 20,
   "reading": {"type": "number", "unit": "C", "if_below": {"limit": 5, "next": "heat"}}, "next": "open"},
  {"name": "heat", "instruction": "Run the heater.", "duration_seconds": 120},
  {"name": "open", "instruction": "Open the valve.", "duration_seconds": 30,
   "safe_before": true, "wait_before_seconds": 600},
  {"name": "close", "instruction": "Close the valve.", "duration_seconds": 30,
   "wait_before_seconds": 90, "how_to_verify": "The tank pressure is steady."}]}' | field '["id"]')
RUN=$(api /rollouts POST '{"procedure": "'$PROCEDURE'", "satellites": ["aurora"]}' | field '["runs"][0]["id"]')

api /runs/$RUN | advice
api /runs/$RUN/begin POST '{"step": "check"}' | advice
api /runs/$RUN/confirm POST '{"step": "check", "reading": 12.5}' | advice
```

If you run that at 10:00, this is the advice that comes back:

```json
{"action": "begin", "contact_ends": "2027-01-08T10:08:00.000Z", "safe_point_by": "2027-01-08T10:02:20.000Z", "at_risk": false}
{"action": "confirm", "contact_ends": "2027-01-08T10:08:00.000Z", "confirm_before": "2027-01-08T10:06:00.000Z"}
{"action": "hold", "reason": "required_wait", "until": "2027-01-08T10:50:00.000Z"}
```

The first step is offered because its stretch fits the pass, even with the heater. It should be confirmed
before 10:06, to leave time for heating. The valve turns out to be warm, but the wait outlasts this pass,
so the operator is told to hold until the one over Troll.

## Procedures

A step has a `name`, an `instruction` and `duration_seconds`, the longest that it takes. It may have:

| Field | Meaning |
|-|-|
| `safe_before` | It's safe to pause just before this step. The start and the end always are. A *stretch* is the steps from one safe point to the next |
| `wait_before_seconds` | A required wait, from when the previous step was confirmed |
| `next` | A later step's name, or `end`. By default it's the following step |
| `how_to_verify` | What to check if contact is lost during the step |
| `reading` | What the operator has to type, as below. A branch that names no step goes to `next` |

    {"type": "number", "unit": "V", "min": 0, "max": 40,
     "if_below": {"limit": 24, "next": "charge"}, "if_above": {"limit": 30, "next": "shed"}}
    {"type": "yes_no", "if_yes": "report", "if_no": "force"}
    {"type": "choice", "options": [{"value": "sun"}, {"value": "tumbling", "next": "detumble"}]}

## Runs

A *rollout* starts one procedure on some satellites, each of which has a *run*. A run shows its `step`
and `attempt`, whether the spacecraft is `safe` to leave, a `forecast`, and `advice`:

| `advice.action` | The operator |
|-|-|
| `begin` | Sends begin, and then does the step. `at_risk` warns that the stretch has fallen behind |
| `confirm` | Sends confirm, with any reading, before `confirm_before`. That's `contact_ends`, less the longest time from the end of this step to a safe point, with its waits. It's only a warning and may be past, since confirming is accepted until `contact_ends` |
| `verify` | Checks whether the step that was cut off was done, and sends verify. `not_done_from` is when it began plus its stated time. Until then it may still be running, so verifying it as not done gets 409 `too_soon` |
| `hold` | Waits `until` then, which is null if no pass or shift will do, or a pause is in the way. The `reason` is the first that applies of `unconfirmed`, `paused`, `required_wait`, `no_contact`, `too_little_time`, `no_shift` and `no_seat` |
| `finished`, `canceled` | Has nothing more to do. The run is `safe`, even if it was canceled with `made_safe` |

A forecast has the `earliest` and `latest` finish over all branches, if each step takes its stated
time and begins as soon as it may. It allows for shifts, but not for other runs. A null means that
passes or shifts run out first, or that a pause holds the run. A step that's cut off still takes its
stated time, and is verified, either way, at the first moment of contact from then on.

`exact` is false when the stretch has fallen behind: the longest branch from the step that's to
be confirmed, or from the next step when it may begin, doesn't reach a safe point before that step's
contact ends. An overdue step is taken to end now. The times are then only bounds, so `earliest` may
be too soon, and `latest` too late or null. The only other case is while the runs that aren't over
outnumber the seats of any shift that hasn't ended. Each of them then has `exact` false and `latest`
null. A rollout's forecast is exact if all of its runs' are.

## Lost contact and new timetables

A pass is *usable* unless it has been given up as lost. The usable passes that are in progress when a
step begins *carry* that step's contact, which ends when the last of them does.

**When a step's contact ends,** no report or timetable brings it back.
- If the step wasn't confirmed, the run holds with `unconfirmed` until the next contact, even if that's
  before `not_done_from`. The operator then verifies whether the step was done.
- If it was done, the next wait counts from the verification. If it wasn't, it's taken to have had no
  effect, and is repeated without serving its wait again.
- A run that's left short of a safe point shows `safe: false`, and what's left of its stretch has to fit
  a pass before it goes on.

**A report of lost contact** gives up every pass that has started, and so ends the step's contact.
- A report with a `station` gives up only that station's passes that have started. The step's contact
  goes on by any others that were still carrying it.
- The station has to be spelled just as in the timetable, or the report gets 400 `unknown_station`. A body
  that isn't a JSON object gets 400 too. A null `station` counts as none, and other fields are ignored, so
  a report with a misspelled key gives up every station.
- Reports stand until a report that contact is regained brings every pass back. That changes nothing for a
  step that has begun: one that was cut off still has to be verified, and a regained pass doesn't start to
  carry its contact.

**A new timetable** replaces the old one whole.
- While a step's contact lasts, a usable pass in progress in the new timetable carries it on if that pass
  had started when the step began, or is over the same station as one that was still carrying it. So a
  timetable may list the live pass from the present on. If no pass carries the contact on, it ends, as
  when the timetable has only future passes.
- If it comes during a pass that was given up, its passes that have already started over that station are
  given up too, unless the station had a usable one in progress.

**Take care with uploads,** because a pass is known only by its station and its times.
- A pass that was reported lost can come back under another station name, with a future start, or after
  a timetable that left it out.
- A live pass counts as lost if its start is moved to before a report that named its station or none, so
  its step or stretch is interrupted. Reporting contact regained before the upload avoids that.

## Pausing a rollout

An operator may pause a rollout, and an engineer may resume it. Each gets `id` and `paused`, even if it
was in that state already. `GET /rollouts` and `GET /rollouts/:id` show `paused` too.

- Its runs that are waiting at a safe point hold with `paused` until null, and begin gets 409 `paused`.
- **A run that isn't safe goes on to its next safe point,** in a later pass if need be. Until then it
  gets the advice that it would without the pause.
- Steps are still confirmed and verified, runs may be canceled, and required waits go on counting.
  Pausing and resuming add nothing to a run's log.
- Forecasts and the plan suppose that a pause is never lifted. So a run that it holds has null times and
  no entries in the plan. It still counts as a run that isn't over, for `exact`.

## Shifts and seats

```sh
api /roster PUT '{"shifts": [{"start": "'$(utc now)'", "end": "'$(utc '8 hours')'", "seats": 2}]}'
api /plan
```

Shifts have 1 to 1,000 `seats`, and may touch but not overlap. At first, and after `DELETE /roster`,
`shifts` is null and no run waits for one. An empty list means that nobody is on shift.

- A run holds a seat from when a step begins until the run is safe or that step's contact ends, even
  through a required wait. All rollouts share the seats.
- A stretch starts from a safe point only if its longest branch fits one shift, and fewer seats are held
  than that shift has. A run that isn't safe needs neither, and takes a seat even if it's one too many.
- A hold's `until` supposes that nobody else takes a seat, and that each is freed when its longest branch
  would reach a safe point, or its contact ends if that's sooner. An overdue step is taken to end now,
  so `until` may be now.

## The plan

`GET /plan` plays out all runs together from `as_of`, with or without a roster. It reserves nothing.

- Each step begins as soon as it's offered and takes its stated time, or ends now if it's overdue.
- A reading takes the longest branch to a safe point. Ties go to the earliest step, with the end last.
- A step that's cut off is verified as not done as soon as its time is up and there's contact.
- At each moment, seats are freed first. Then unsafe runs begin before safe ones, each by soonest
  contact end, and then by satellite name. Names sort by bytes.

| Field | Meaning |
|-|-|
| `stretches` | Each time that a run will take a seat, in order: `run`, `satellite`, `step`, `station`, `start` and `safe_point_by`. The station is the longest-lasting usable pass's, or on a tie the first by name |
| `total` | How many there are. Only the first `?limit=` are shown (1 to 1,000, and 100 by default) |
| `rollouts` | Those with a run that isn't over, oldest first: `id` and `finish`, which is null if passes or shifts run out first, or a pause will hold a run |

## Limits

- Procedures, runs and logs are kept in memory and never deleted. When that's full (`STET_MEMORY` sets
  the limit), an operator's action gets 507, even short of a safe point.
- The largest plan, of 1,000 satellites with 2,000 passes each and 500 steps, can take a minute, even with
  no passes overlapping. It can take more if hundreds of a satellite's passes overlap, and is stopped
  after two minutes. With 250 passes each, 40 steps and 20 seats, it takes about a second at most.
  Operators' actions don't wait for a plan.
- A required wait ends with its run, so an engineer can cancel during one and start another run at once.

## Routes

Each role may also do what those above it in this table may. A body's optional fields have a `?`.

| Role | Route | Body |
|-|-|-|
| anyone | `POST /login`, `GET /healthz` | `name`, `password` |
| observer | `GET /satellites`, `/satellites/:name`, `/satellites/:name/passes` | |
| | `GET /procedures`, `/procedures/:id`, `/rollouts`, `/rollouts/:id`, `/runs/:id`, `/runs/:id/log` | |
| | `GET /roster`, `/plan` | |
| | `POST /me/password` | `old_password`, `new_password` |
| | `POST /logout` | |
| operator | `POST /runs/:id/begin` | `step`, `attempt?` (1 by default) |
| | `POST /runs/:id/confirm` | `step`, `attempt?`, `reading?` |
| | `POST /runs/:id/verify` | `step`, `attempt?`, `done`, `reading?` |
| | `POST /satellites/:name/contact/lost` | none, or `station?` |
| | `POST /satellites/:name/contact/regained` | |
| | `POST /rollouts/:id/pause` | |
| engineer | `POST /satellites` | `name` |
| | `PUT /satellites/:name/passes` | up to 2,000 `passes` |
| | `POST /procedures` | `title`, up to 500 `steps` in 2 MB |
| | `POST /rollouts` | `procedure`, up to 1,000 `satellites` |
| | `POST /rollouts/:id/resume` | |
| | `POST /runs/:id/cancel` | `reason`, `made_safe?` |
| | `PUT /roster` | up to 1,000 `shifts` |
| | `DELETE /roster` | |
| admin | `POST /members`, `GET /members`, `DELETE /members/:id` | `name`, `password`, `role` |

Lists of satellites, procedures, rollouts and log entries take `?limit=` and `?from=`, which is the
last page's `next`. A refusal looks like `{"error": "required_wait", "message": "…"}`. To retry a
write safely, send it with an `idempotency-key` header.

## What's proved, and what's only tested

SPEC.md's three promises are proved, for any procedure, timetable, roster and time:

1. **A stretch begins only if its longest branch reaches a safe point before contact ends.** That
   supposes that each step begins as soon as it may, and takes no more than its stated time.
2. **Required waits hold to the second across passes.** No step begins before its wait is over. From then
   on it's offered whenever the rest of its stretch fits a usable pass, unless the run is at a safe point
   and a pause or the roster holds it there.
3. **A step left unconfirmed by lost contact must be verified before it's repeated or passed.** Neither
   canceling nor a new timetable gets around that. It can't be verified as not done until its stated time
   is up.

It's also proved that no route, including any that's added later, saves an action that breaks them.

**These are proved too:**
- A step is begun, confirmed or verified only during a usable pass.
- Neither a pause nor the roster changes the advice for a spacecraft that isn't safe. While its contact
  lasts and it's in a usable pass, only a required wait holds up its next step.
- No stretch starts from a safe point while its rollout is paused. With a roster, it also needs one shift
  that covers every branch and has a seat free.
- A reading is accepted exactly when it's one that the step asks for, and leads to the step that the
  engineer named for it.
- The advice has the right times, `at_risk` and `reason`, and a hold's `until` is the first moment at which
  there's something to do. That supposes that nothing changes meanwhile, and that each seat is freed when
  it's expected to be. Working out those expected times is only tested.
- Reports of lost contact and new timetables give up just the passes that are described above. Each keeps or
  ends a step's contact as it says there.
- A run starts at its first step, keeps its satellite and its procedure, never goes back, and never changes
  once it's over. Each action adds one entry to its log, with its time, step, attempt and event. Logs and
  procedures are never rewritten.
- Only `POST /login` and `GET /healthz` can be called without signing in.

The proofs take the machine's clock, and the library's store and sign-in, on trust.
`stet prove --list-claims` prints every claim.

**These are checked on every change, but not proved:** a satellite has one run at a time, one change
doesn't give the same seat to several runs, and only an engineer or an admin lifts a pause.

**The rest is only tested,** by examples, by simulated failures, and against a slow model:
- Forecasts are right, and a team that follows the plan is never refused and finishes when it says.
- A route does what its request asked. For example, pausing saves a pause that only resuming lifts, a report
  gives up the station that it names, and a run's contact follows the rule for the change that was sent,
  and is left alone when contact is regained.
- A reply shows the advice for the right run, timetable, pause and seats, and a refusal has the right code.
- Each role may do just what's listed above, and a log entry has the right member's name.
- A well-formed procedure is accepted, and a late or repeated request isn't taken for the next step.
- The rules hold when operators act at once, and runs, waits, pauses and lost passes survive crashes and
  power failures.

## Finding your way in the code

| In src/ | What's there |
|-|-|
| progress.stet, progress/ | One run's place, with its advice, its actions, its contact and the proofs about them |
| situation.stet | Everything else that decides what a run may do |
| guidance.stet, forecast.stet, plan.stet | What operators are shown |
| state.stet | The stored data, each change of timetable, and the rules that every change has to keep |
| main.stet | The start of the server, which lists the modules that have routes |
| scenes.tests, team.tests | Helpers for the tests that run the whole server |
| model.tests, model_*.tests | The slow model, and the tests that compare the code with it |

Before a change lands, run `stet prove --thorough` and then `stet test --thorough --scripts`.
