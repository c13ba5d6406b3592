# Reviews

Bugs 1, 2, 4, 6, 8 and 9 have since been fixed, and the owner has settled every question, as README.md now says. The other bugs are open.

## 2027-01-09, at f6a21d0

I read the rules, the state and the views, and drove the page in test tabs, mostly in Chromium. I tried the ticket's cases, ties, short stems, sounds at different places, odd spellings and hyphens, several kinds of CSV, pasting twice, a backup that was whole or cut short, Undo and Redo after restoring one, two tabs, full storage, keys with a dialog open, a phone's width, 400 random steps, 120 languages, and 14,000 verdicts. I saw no panic or stall, and no saved work was lost.

Unless it says otherwise, each input is a new paste under the heading `meaning,Ama,Bele`.

### Bugs, worst first

**1. ᵐb, ⁿd and ᵑg are cut in two after a vowel.**
- Input: `ear,-taᵐba,-tab` and `bow,-kaⁿda,-kad`. Accept both.
- Right: the stems are t a ᵐb a and k a ⁿd a. The table has ᵐb : b, ⁿd : d, and a : a with two pairs. This is the IPA's way to write these sounds, and SPEC.md says that sounds of several letters stay whole. A language's settings promise that for raised letters too.
- Seen: they're read as t aᵐ b a and k aⁿ d a, with no warning. The table has aᵐ : a, aⁿ : a, b : b and d : d, and no a : a. -ᵑgaᵑga is read as ᵑg aᵑ g a, so one sound is read in two ways. Listing `ᵐb ⁿd ᵑg` among the language's sounds changes nothing.

**2. A semicolon in a meaning's parentheses makes two meanings, and a wrong percentage.**
- Input: `brother (older; of a man),-tam,-lam` and `dog,-bwa,-pen`. Accept the first, and rule "dog" unrelated.
- Right: there are two meanings, so the grid has 1 shared, 1 different and 50%. The semicolon is inside a note, and in a cell of words such a one parts nothing.
- Seen: 2 shared, 1 different and 67%. The shared meanings are "brother (older" and "of a man)". The preview says nothing, and the card shows the meaning whole. With `sister (older; of a man),-kis,-kis` too, the queue pairs each "brother" with the other language's "sister", under "of a man)".

**3. An unrelated verdict on a short pair doesn't come back when it turns wholly regular.**
- Input: `sun,-ko,-o`, `sky,-kom,-om`, `ear,-kol,-ol`, `bow,-kos,-os`, `egg,-bim,-bim` and `net,-sam,-sam`. Rule "sun" and "sky" unrelated, and then accept the other four.
- Right: both come back. README.md says that an unrelated pair does "when it turns wholly regular", and sets no least length.
- Seen: only "sky" does. "sun" has no note under Verdicts, though both of its columns read "2× regular", its fit is 90, and its card says "From Ama, expect ∅ o in Bele", "as expected".

**4. README.md overstates the room for verdicts.**
- Input: a backup of 1,700 meanings in six languages, with stems of four sounds and 14,000 verdicts, half of them unrelated. Open it in Chromium.
- Right: it's saved, since README.md gives roughly 17,000 for such lists, at about 250 characters each. Or else README.md gives the lower figure.
- Seen: "Your changes couldn't be saved on this device." 12,000 did fit. A related verdict took about 250 characters, but an unrelated one about 400.

**5. A conflict isn't announced after another tab removes the word that's being edited.**
- Input: under `meaning,Ama,Bele,Cuma`, paste `ear,-tom,-lom,-rum` and `bow,-tak,-lak,-rak`. Accept tom ~ lom and lom ~ rum. Compare Ama and Cuma, open "bow", and click the pencil of -rak. Remove -rak in a second tab, and the first tab's editor goes. There, rule tom ~ rum unrelated.
- Right: the page says that there's a conflict, as README.md promises, and as it does if the editor wasn't open.
- Seen: it says only "tom ~ rum ruled unrelated."

### For the owner to decide

The first three follow README.md, but could mislead a linguist.

- **Should an expected sound go by its place in its own stem?** The ticket says so, but the lines go by the table, which counts two sounds at the later of their places. Accept `ear,-atam,-tam`, `bow,-atik,-tik`, `egg,-atus,-tus`, `net,-dom,-tom` and `dog,-des,-tes`. The card for `sun,-atak,-tak` says "From Bele, expect d ? ?". Yet Bele's first consonant t has the partner t by three roots, and d by only two.
- **Should a line depend on the word that it's predicting?** Pairs that share a stem with either word are left out, which can break a tie. Accept `ear,-tam,-lam`, `bow,-tik,-lik`, `net,-tom,-dom` and `dog,-tes,-des`, so that l and d have two roots each. `sky,-tak2,-sus` has no line, but `sun,-tak,-lik2`, with the same Ama stem, says "From Ama, expect d ? ?".
- **Should a hyphen before a suffix set the root aside?** The stem begins at the longest piece after the first, and in a tie at the later one. So ku-f-a, -p-a and lamb-a all have the stem a, and -bon-ana has ana, despite its leading hyphen. Nothing warns of it.
- **Should a bare prefix be a word?** `person,mu-/ba-ntu,mo-to` adds the word mu-, and queues mu ~ mo-to.
- **Should ditto marks be refused between commas, as they are between tabs?** `lobe,",-lom` and then `bow,",-lik` are valid CSV for one row. So Ama gets the words -lom and "bow" for "lobe", Bele gets -lik, and no problem is reported.

## 2027-01-09, a second review, at 62913da

I looked where the first didn't, in test tabs and in the released site in Chromium. I tried a failed save with a second tab open, lists the size of a dictionary, irregular and long words, lists from two sources, more ways to spell sounds and tones, placeholders and notes in cells, CSV with semicolons, the limit of 12 words, real key presses, searching, dark mode, and the practice family, where right verdicts found every relative and law of the first family. The first review's bugs aren't repeated here.

Unless it says otherwise, each input is a new paste under the heading `meaning,Ama,Bele`.

### Bugs, worst first

**6. After a failed save, Undo erases what another tab has saved.**
- Input: paste `ear,-tom,-lom`, `bow,-tak,-lak`, `egg,-kim,-kim` and `net,-sak,-sak`, and open a second tab. With storage full, accept "ear" in the first, which says that it couldn't save. Make room, as by removing a third language in the second tab, or with `set_storage_full(false)` in a test. In the second, accept "bow" and "egg", which are saved. Press Undo in the first.
- Right: "bow" and "egg" keep their verdicts. README.md says that a change in one tab clears Undo in the others.
- Seen: both tabs have no verdicts, also after a reload. The warning goes, and the second tab's Undo is disabled. Before that Undo, the first tab doesn't show the second's work, and can't save another verdict though there's room.

**7. With lists the size of a dictionary, a verdict takes minutes and crashes the tab.**
- Input: a backup of 8,000 meanings in two languages, with random stems of two or three CV syllables, from 16 consonants and 7 vowels. Three in five are relatives. In those, each sound has one chance in five of being replaced at random or lost, and half of Bele's words lack their last sound. 1,000 relatives are accepted, lined up by ear. It takes under a quarter of the browser's storage. Open it, and press R.
- Right: a verdict takes seconds at most. README.md gives no limit on the lists, and warns only of thousands of proposals.
- Seen: the queue has 2,372,618 pairs. Opening took 77 s, and the verdict crashed the tab after 134 s. The verdict was saved, but the page took 66 s to open again. With 5,000 meanings, the queue has 863,726 pairs, and each verdict or reload takes over 20 s. With half as many irregular sounds, a verdict there takes 3.5 s. With 1,700 meanings it stayed under a second.

**8. Meanings that look the same aren't paired.**
- Input: paste Ama's `to go,-ka`, `to eat,-li`, `s'asseoir,-tam` and `dog,-bwa`. Paste Bele's `-ga`, `-ri`, `-lam` and `-pen` for the same meanings, but with a no-break space in "to go", two spaces in "to eat", and the ’ that a word processor puts in "s’asseoir".
- Right: four pairs are queued. Lists from two sources differ in these ways, and the page itself shows the first two meanings alike in both languages.
- Seen: only "dog" is queued, with no warning. Once it's ruled unrelated, the grid has 0% and 0 open, as if the work were done.

**9. A tie bar cuts a listed sound in two.**
- Input: `ear,-nd͡ʒam,-nd͡zam`, `egg,-ndʒom,-ndzom` and `bow,-ŋk͡pik,-ŋkpik`. Accept them.
- Right: nd͡ʒ, nd͡z and ŋk͡p stay whole, as SPEC.md says. They're the IPA's spellings of ndʒ, ndz and ŋkp, which a new language lists.
- Seen: they're whole only without the bar. "ear" gives n : n and d͡ʒ : d͡z, and "bow" gives ŋ : ŋkp and k͡p : ∅.

**10. Common lookalikes of ɔ and ə aren't read as those letters.**
- Input: `ear,-tↄm,-tɔm` and `bow,-kↄl,-kɔl`, where Ama has ↄ (U+2184). Accept both.
- Right: ɔ : ɔ at V1. README.md says that a lookalike is read as the letter that it stands for.
- Seen: ↄ is a consonant, so the table has ↄ : ∅ at C1 and ∅ : ɔ at V1, with two pairs each. And -s∂k, with ∂ for ə, is read as two sounds, with no vowel.

**11. A meaning's words are left out though it would have no more than 12.**
- Input: one cell for "basket" with seven singulars and their plurals, as in `e-tam/bi-tam, e-tik/bi-tik, …`. Or the row `ear,-tam,-lam` 13 times, as from 13 speakers.
- Right: seven words, and one in each language. README.md leaves them out only if the meaning "would have over 12", and neither a plural nor a repeat becomes a word.
- Seen: "Ama has 14 words for “basket”, which are left out", and "13 words for “ear”". None of them is added.

**12. An editor loses what's typed when another tab turns to the practice family.**
- Input: paste `ear,-tom,-lom`. Open Ama's settings, and type some prefixes. In a second tab, click Practice family.
- Right: the typing is kept, as README.md promises unless the change is to the editor's own word or language.
- Seen: the typing is gone, and the open dialog is now "How Nyavu is written". A word's editor vanishes, and comes back without the typing.

**13. After choosing the languages, R and U do nothing, and B changes the languages.**
- Input: under `meaning,Ama,Bele,Cuma`, paste `ear,-tom,-lom,-rum`. Choose "Ama and Cuma" under Comparing, which keeps the focus. Press R, U and B.
- Right: each gives its verdict, as README.md and the card's buttons say.
- Seen: there's no verdict, and B turns to "Bele and Cuma". The keys of a test tab don't show that last part.

**14. Words doesn't mark a loan's plural unless its language is being compared.**
- Input: under `meaning,Ama,Bele,Cuma`, paste `book,-pen,-pen,e-tak` and `letter,-sak,-lum,bi-tak`, and then Cuma's `book,bi-tak`. In Ama and Cuma, rule -pen ~ e-tak borrowed. Open Words, and compare Ama and Bele.
- Right: e-tak and bi-tak are both still marked "loan".
- Seen: e-tak is, and bi-tak loses its mark.

**15. True history counts a law that nobody can find.**
- Input: click Invent another, compare the last two languages, and show the laws in True history. Repeat until both have lost k, as 4 of 25 families had.
- Right: that law isn't counted, since no column has ∅ on both sides.
- Seen: "*k → ∅ : ∅" is one of the 27 to find.

### For the owner to decide

- **Should "n/a" mean that there's no word?** `ear,-tam,n/a` and `bow,-tik,n/a` give Bele the words n and a, each for both meanings, and queue four pairs. No problem is reported.
- **Should letters in parentheses inside a word be dropped as a note?** -ta(m)ba is saved as -taba, with no warning. Other notes become sounds, so `-tik [sic]` has six, and `-lik pl. bi-lik` is one stem of ten.
- **Should capitals be sounds of their own?** Some lists write E for ɛ. `ear,-tEm,-lEm` and `bow,-tem,-lem` become one word in each language, with both meanings. README.md doesn't say that case is ignored.
- **Should a raised H or L be tone?** -taᴴmaᴸ ~ -taᴸmaᴸ puts aᴴ : aᴸ in the table, though README.md says that tone is never compared.
- **Should a doubled nasal vowel be one sound, as aa is?** -ka̧a̧l ~ -ka̧ːl gives a̧ : a̧ː at V1 and a̧ : ∅ at V2. The vowels ãã and ɛ̃ɛ̃ are cut too.
