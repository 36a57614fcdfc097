// A contest is one race, such as a constituency's seat or the presidency.
import error
import json { Json }
import unicode
import server/db { Tx }
import server/http { Created, Staff }
import server/verbs { Verbs }
import ./access
import ./fields { Added, Name }

pub fn add_routes(edit router: http.Router<Text>) { router.change("POST /contests", add_contest) }

type Candidates = List<Name> where 2 <= it.size <= 40

data NewContest is Json { name: Name, candidates: Candidates }

fn add_contest(admin: Staff<Text>, edit tx: Tx, new: NewContest) -> Created<Added> {
  fields.refuse_repeats("candidates", new.candidates.map(name => unicode.name_key(name)))
  added = tx.execute_one<Added>("""
    insert into {access.contests_to_manage(admin)} (name, candidates)
    values ({new.name}, {new.candidates}::text[])
    on conflict (name) do nothing returning id
    """)
    else fail error.conflict("a contest already has that name", code: "name_taken")

  Created(added)
}
