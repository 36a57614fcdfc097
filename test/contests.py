"""Adds the scripts' contests, and fills the large ones by SQL, since HTTP would take many minutes."""
from service import add_person, admin, run_sql, timed

# A national count has 41,000 stations and 13 candidates.
NATIONAL_CODES = [f"P{number:06}" for number in range(41_000)]
NATIONAL_SHEET = [10 + row for row in range(13)]


class Contest:
    def __init__(self, name, codes, candidates=("Ama", "Kofi"), voters=700, station_name=None, send=admin.ok):
        """Adds it to the running server. To print how long that takes, `send` by `timed`."""
        self.codes, self.candidates = codes, candidates
        register = [{"code": code, "name": station_name or code, "registered_voters": voters} for code in codes]
        self.id = send("POST", "/contests", {"name": name, "candidates": candidates, "stations": register})["id"]
        self.path = f"/contests/{self.id}"

    def upload(self, code, scan=b""):
        """Returns the method, path and body of a call that submits a sheet."""
        return "POST", f"{self.path}/stations/{code}/sheets", f"%PDF-{code}".encode() + scan

    def by_name(self, votes):
        return dict(zip(self.candidates, votes))

    def announcement(self, source, batch, votes):
        """Returns the method, path and body of a call that adds one."""
        return "POST", f"{self.path}/announcements", {"source": source, "stations": batch, "votes": self.by_name(votes)}


class UniformContest(Contest):
    """A contest in which every station posts the same figures."""

    REJECTED = 2

    def __init__(self, name, codes, on_each_sheet, **options):
        super().__init__(name, codes, [f"Candidate {row}" for row in range(len(on_each_sheet))], **options)
        self.on_each_sheet = on_each_sheet

    def subtotal(self, batch):
        return [votes * len(batch) for votes in self.on_each_sheet]

    def verify_and_announce_every_station(self):
        observer, clerks = add_person("observer"), [add_person("clerk"), add_person("clerk")]
        run_sql(f"""
            insert into sheet (contest_id, station, observer_id, media_type, picture, status)
              select contest_id, code, {observer.id}, 'application/pdf', code::bytea, 'agreed'
              from station where contest_id = {self.id};
            insert into entry (sheet_id, clerk_id, station, votes, rejected)
              select id, clerk, station, array{self.on_each_sheet}, {self.REJECTED}
              from sheet, unnest(array{[clerk.id for clerk in clerks]}) clerk where contest_id = {self.id}""")
        self.announce_every_station("Presiding officer", self.on_each_sheet)

    def announce_every_station(self, source, votes):
        run_sql(f"""
            insert into announcement (contest_id, analyst_id, source, stations, votes)
              select contest_id, {admin.id}, '{source}', array[code], array{votes}
              from station where contest_id = {self.id}""")

    def add_running_tallies(self, count, errors=()):
        """Each has more stations than the last, from all over the country. `errors` are added to its first rows."""
        run_sql(f"""
            insert into announcement (contest_id, analyst_id, source, stations, votes)
              select {self.id}, {admin.id}, 'Tally', arrived[:size], array(
                select each * size + coalesce((array{list(errors)}::int[])[place], 0)
                from unnest(array{self.on_each_sheet}) with ordinality as sheet(each, place) order by place)
              from
                (select array_agg(code order by md5(code)) arrived from station where contest_id = {self.id}) as codes,
                (select {len(self.codes)} * n / {count + 1} size from generate_series(1, {count}) n) as sizes""")


class NationalContest(UniformContest):
    def __init__(self, **options):
        super().__init__("President", NATIONAL_CODES, NATIONAL_SHEET, **options)


class LargestContest(UniformContest):
    """It's as large in every way as the limits allow."""

    def __init__(self):
        codes = [f"{number:032}" for number in range(100_000)]
        on_each_sheet = [100 + row for row in range(40)]
        super().__init__("President", codes, on_each_sheet, voters=1_000_000, station_name="n" * 200, send=timed)

        # Each row is swapped with its neighbour on one sheet. That gives the search 400 pairs to try.
        self.hard_total = [votes + (-1) ** row for row, votes in enumerate(self.subtotal(codes))]

    def announce_hard_total(self):
        """Returns the announcement's id."""
        return timed(*self.announcement("EC", self.codes, self.hard_total))["id"]
