#!/usr/bin/env python3
"""Tests the Python module by itself."""
import sys
import unittest
from datetime import date
from itertools import product
from pathlib import Path

sys.dont_write_bytecode = True
PROJECT = Path(__file__).resolve().parent.parent
sys.path.insert(0, str(PROJECT / "python"))

from ordo import Entry, Movable, Omitted, Printed, Reference, Rule, ShorthandError, Slot, Weekly, Yearly, old_read, parse

BOOK = "ribbons: red green\nservice lauds: psalms hymn\n"
PSALMS, HYMN = Slot("lauds", "psalms"), Slot("lauds", "hymn")


class Parsing(unittest.TestCase):
    def test_each_kind_of_line_is_stored(self):
        store = parse(BOOK + """
            # A comment.
            common monks
              lauds.psalms 10-12: Psalms 62:2-9, tone #8
              lauds.hymn omit
            day benoît<monks:  Saint \t Benoît
              lauds.psalms<sunday
              lauds.hymn < monks lauds.psalms
        """)
        self.assertEqual(store.ribbons, ["red", "green"])
        self.assertEqual(store.services, {"lauds": ["psalms", "hymn"]})
        self.assertEqual(store.entries, {
            "monks": Entry(False, "", None, {PSALMS: Printed(10, 12, "Psalms 62:2-9, tone #8"), HYMN: Omitted()}),
            "benoît": Entry(True, "Saint Benoît", "monks", {
                PSALMS: Reference("sunday", PSALMS), HYMN: Reference("monks", PSALMS),
            }),
        })

    def test_a_nameless_line_is_stored_with_no_entry(self):
        store = parse(BOOK + "day lauds\nlauds.hymn<lauds.psalms\nlauds.psalms < lauds")
        self.assertEqual(store.entries["lauds"].lines, {HYMN: Reference(None, PSALMS), PSALMS: Reference("lauds", PSALMS)})

    def test_a_file_from_windows_is_read(self):
        store = parse("\ufeff" + (BOOK + "day a\nlauds.hymn 7\n").replace("\n", "\r\n"))
        self.assertEqual(store.entries["a"].lines, {HYMN: Printed(7, 7)})

    def test_a_book_may_have_no_ribbons(self):
        self.assertEqual(parse("ribbons:\nservice lauds: hymn").ribbons, [])

    def test_the_calendar_is_stored_in_order(self):
        store = parse(BOOK + """
            on monday: feria
            evening: lauds
            on monday : moves moves
            on 02-29:a  rank 99  moves  eve b
            on 2000-01-01: eve eve rank
            on easter: a rank 007
            on easter-365: a
            on advent+07: a
        """)
        self.assertEqual(store.evening, ["lauds"])
        self.assertEqual(store.calendar, [
            Rule("monday", Weekly(1), "feria"),
            Rule("monday", Weekly(1), "moves", moves=True),
            Rule("02-29", Yearly(2, 29), "a", 99, True, "b"),
            Rule("2000-01-01", date(2000, 1, 1), "eve", eve="rank"),
            Rule("easter", Movable("easter", 0), "a", 7),
            Rule("easter-365", Movable("easter", -365), "a"),
            Rule("advent+07", Movable("advent", 7), "a"),
        ])

    def test_a_line_of_the_calendar_does_not_end_an_entry(self):
        store = parse(BOOK + "day a\non monday: a\nlauds.hymn 7")
        self.assertEqual(store.entries["a"].lines, {HYMN: Printed(7, 7)})

    def test_the_words_of_the_calendar_are_still_names(self):
        store = parse("ribbons:\nservice evening: on\nservice on: eve\nday on\nevening.on 1: A\non.eve 2: B")
        self.assertEqual((len(store.entries["on"].lines), store.evening, store.calendar), (2, [], []))

    def test_marks_are_stored_and_do_not_end_an_entry(self):
        store = parse(BOOK + "service sext: hymn hymn\nmarked sext:hymn\nday a\n  marked  lauds : hymn psalms\nlauds.hymn 7")
        self.assertEqual(store.marked, {"sext": {"hymn"}, "lauds": {"psalms", "hymn"}})
        self.assertEqual(store.entries["a"].lines, {HYMN: Printed(7, 7)})

    def test_marked_is_still_a_name(self):
        store = parse("ribbons:\nservice marked: marked\nday marked\nmarked.marked 1: A")
        self.assertEqual((len(store.entries["marked"].lines), store.marked), (1, {}))

    def assert_refused(self, source, line_number, words):
        with self.subTest(source[:100]):
            with self.assertRaisesRegex(ShorthandError, words) as caught:
                parse(source)
            self.assertEqual(caught.exception.line_number, line_number)

    def test_a_mistake_in_the_book_is_refused(self):
        self.assert_refused("service lauds: hymn", None, "ribbons aren't listed")
        self.assert_refused("ribbons: red", None, "no service")
        self.assert_refused("ribbons: red Red", 1, "same name")
        self.assert_refused("ribbons: red, green", 1, "'red,' isn't a name")
        self.assert_refused(BOOK + "ribbons: gold", 3, "listed twice")
        self.assert_refused(BOOK + "service lauds: hymn", 3, "listed twice")
        self.assert_refused(BOOK + "service none:", 3, "no parts")
        self.assert_refused(BOOK + "lauds.hymn 7", 3, "under a day")

    def test_a_mistake_in_an_entry_is_refused(self):
        for line, words in [
            ("common a", "two entries"),
            ("day b < a c", "expected ribbons"),
            ("lauds.psalms 2", "already has"),
            ("laud.hymn 2", "no service named laud"),
            ("lauds.hymm 2", "no part named hymm"),
            ("lauds.hymn2", "no part named hymn2"),
            ("lauds.hymn", "expected pages"),
            ("lauds.hymn 2 4", "expected pages"),
            ("lauds.hymn -2", "expected pages"),
            ("lauds.hymn < a b", "expected pages"),
            ("lauds.hymn <", "expected pages"),
            ("lauds.hymn < lauds.", "expected pages"),
            ("lauds.hymn < lauds.psalms a", "expected pages"),
            ("lauds.hymn 0", "begin at 1"),
            ("lauds.hymn 212-14", "backward"),
            (f"lauds.hymn {2**63}", "too large"),
            ("lauds.hymn " + "9" * 5000, "too large"),
            ("lauds.hymn 2: \x1b[2J", "control character"),
            ("# A comment\rlauds.hymn 2", "control character"),
        ]:
            self.assert_refused(BOOK + "day a\nlauds.psalms 1\n" + line, 5, words)

    def test_a_title_is_refused_just_when_it_has_a_listed_part(self):
        book = BOOK + "service sext: collect\nday a\n"
        listed = ["lauds.psalms", "lauds.hymn", "sext.collect"]
        for pieces in product(["lauds", "Lauds", "sext", ".", ".hymn", ".Hymn", ".collect", "x", " "], repeat=4):
            title = "".join(pieces)
            for line in [f"day b:{title}", f"common b < a: {title}", f"lauds.hymn 7: {title}"]:
                if any(slot in title for slot in listed):
                    self.assert_refused(book + line, 5, "is a line break missing")
                else:
                    parse(book + line)

    def test_a_title_may_have_a_part_that_is_only_listed_below(self):
        store = parse(BOOK + "day a: sext.hymn\nservice sext: hymn")
        self.assertEqual(store.entries["a"].title, "sext.hymn")

    def test_a_joined_part_is_named_in_full(self):
        self.assert_refused("service lauds: psalm psalm-2\nday a: A lauds.psalm-2 7", 2, "has lauds.psalm-2 in it")

    def test_a_word_of_a_title_may_only_begin_with_a_hash_before_a_digit(self):
        for start in ["day b:", "common b: ", "lauds.hymn 7:"]:
            for title in ["#", "#a", "A #", "A\u00a0#a", "A # 42", "A ##42", "A #٤٢", "#1 #a", "A # see lauds.psalms"]:
                self.assert_refused(BOOK + f"day a\n{start}{title}", 4, "a comment takes a whole line")
            for title in ["#0", "Hymn #42", "#9a", "Tone in F#", "F# minor", "A#a", "(#a)"]:
                parse(BOOK + f"day a\n{start}{title}")

    def test_a_comment_in_the_form_of_a_heading_ends_the_entry(self):
        for comment in ["#day b", "# # day\tb<a:", "#\u00a0common b < a: B # old", "# common texts", "# day off: no Lauds"]:
            self.assert_refused(BOOK + f"day a\n{comment}\nmarked lauds: hymn\nlauds.hymn 7", 6, "commented heading")

    def test_no_other_comment_ends_the_entry(self):
        for comment in ["#", "# day", "# Day b", "# days b", "# day of rest", "# the day b", "# day b <", "# lauds.hymn 8"]:
            store = parse(BOOK + f"day a\n{comment}\nlauds.hymn 7")
            self.assertEqual(store.entries["a"].lines, {HYMN: Printed(7, 7)})

    def test_the_hint_for_an_unreadable_line_lists_each_kind_that_the_example_has(self):
        lines = (PROJECT / "examples" / "abbey.ordo").read_text(encoding="utf-8").splitlines()
        first_words = {line.split()[0].removesuffix(":") for line in lines if line.strip()} - {"#"}
        for word in first_words:
            kind = "SERVICE.PART" if "." in word else word
            self.assert_refused(f"{word.replace('.', ' ')} ?", 1, rf"^expected .*\b{kind}\b")

    def test_a_mistake_in_the_marks_is_refused(self):
        self.assert_refused(BOOK + "marked lauds: hymn\nmarked lauds: psalms", 4, "marks of lauds are listed twice")
        for line, words in [
            ("marked sext: hymn", "no service named sext"),
            ("marked sext:", "no service named sext"),
            ("marked lauds:", "no part is marked"),
            ("marked lauds: hymn psalms hymn", "lauds.hymn is marked twice"),
            ("marked lauds: hymn collect", "no part named collect"),
            ("marked lauds: Hymn", "no part named Hymn"),
            ("marked lauds: hymn, psalms", "'hymn,' isn't a name"),
            ("marked lauds hymn", "expected ribbons"),
            ("marked: hymn", "expected ribbons"),
        ]:
            self.assert_refused(BOOK + line + "\nservice sext: hymn collect", 3, words)

    def test_a_mistake_in_the_evening_is_refused(self):
        self.assert_refused(BOOK + "evening:", 3, "no services")
        self.assert_refused(BOOK + "evening: lauds vespers\nservice vespers: hymn", 3, "no service named vespers")
        self.assert_refused(BOOK + "evening: lauds\nevening: lauds", 4, "listed twice")
        self.assert_refused(BOOK + "on monday: a eve b\nevening: lauds", 3, "an eve needs")
        self.assert_refused(BOOK + "on monday: a eve b", 3, "an eve needs")

    def test_a_mistake_in_the_calendar_is_refused(self):
        for words, whens in [
            ("expected ribbons", ["", "easter + 1"]),
            ("expected a date", ["Monday", "mon", "monday+1", "3-25", "03-25+1", "27-03-25", "easter+", "easter+-1", "٠٣-٢٥"]),
            ("no such date", ["02-30", "04-31", "13-01", "00-10", "01-00", "2027-02-29", "2100-02-29"]),
            ("2000 to 2199", ["1999-12-31", "2200-01-01", "0000-01-01"]),
            ("at most 365", ["easter+366", "advent-366", "easter+" + "9" * 5000]),
        ]:
            for when in whens:
                self.assert_refused(BOOK + f"on {when}: a", 3, words)

        for words, endings in [
            ("expected a day", ["", "a b", "rank 9", "a rank", "a rank -1", "a rank9", "a eve", "a: Title"]),
            ("in that order", ["a moves rank 1", "a eve b moves", "a moves moves", "a rank 1 rank 1", "a rank 1moves"]),
            ("0 to 99", ["a rank 100", "a rank " + "9" * 5000]),
        ]:
            for terms in endings:
                self.assert_refused(BOOK + f"evening: lauds\non monday: {terms}", 4, words)


class OldReader(unittest.TestCase):
    store = parse(BOOK + """
        day sunday
          lauds.hymn 20
          lauds.psalms 10
        day feast < sunday
          lauds.hymn 30
        day octave < feast
        day swapped < sunday
          lauds.psalms < feast lauds.hymn
          lauds.hymn < nowhere
        day circle < circle
        day repeats
          lauds.psalms 40
          lauds.hymn < lauds.psalms
        day heir < repeats
          lauds.psalms 50
        day borrower < sunday
          lauds.hymn < lauds.psalms
    """)

    def first_pages(self, day):
        return [text and text.first for _, text in old_read(self.store, day, "lauds")]

    def test_parts_come_in_the_order_of_the_service(self):
        self.assertEqual(old_read(self.store, "sunday", "lauds"), [("psalms", Printed(10, 10)), ("hymn", Printed(20, 20))])

    def test_own_text_overrides_a_borrowed_one(self):
        self.assertEqual(self.first_pages("feast"), [10, 30])

    def test_only_one_reference_is_followed(self):
        self.assertEqual(self.first_pages("octave"), [None, 30])

    def test_a_nameless_line_names_the_entry_where_it_is_written(self):
        self.assertEqual(self.first_pages("repeats"), [40, 40])
        self.assertEqual(self.first_pages("heir"), [50, None])
        self.assertEqual(self.first_pages("borrower"), [10, None])

    def test_a_bad_reference_gives_no_page(self):
        self.assertEqual(self.first_pages("swapped"), [30, None])
        self.assertEqual(self.first_pages("circle"), [None, None])


unittest.main()
