# Reviews

## 2027-01-09, at f6a21d0

I read the rules, the state and the views, and drove the page in test tabs, mostly in Chromium. I tried the ticket's cases, ties, short stems, sounds at different places, odd spellings and hyphens, several kinds of CSV, pasting twice, a backup that was whole or cut short, Undo and Redo after restoring one, two tabs, full storage, keys with a dialog open, a phone's width, 400 random steps, 120 languages, and 14,000 verdicts. I saw no panic or stall, and no saved work was lost.

Unless it says otherwise, each input is a new paste under the heading `meaning,Ama,Bele`.

### Bugs, worst first

**1. ᵐb, ⁿd and ᵑg are cut in two after a vowel.**
- Input: `ear,-taᵐba,-tab` and `bow,-kaⁿda,-kad`. Accept both.
- Right: the stems are t a ᵐb a and k a ⁿd a. The table has ᵐb : b, ⁿd : d, and a : a with two pairs. This is the IPA's way to write these sounds, and SPEC.md says that sounds of several letters stay whole. A language's settings promise that for raised letters too.
- Seen: they're read as t aᵐ b a and k aⁿ d a, with no warning. The table has aᵐ : a, aⁿ : a, b : b and d : d, and no a : a. -ᵑgaᵑga is read as ᵑg aᵑ g a, so one sound is read in two ways. Listing `ᵐb ⁿd ᵑg` among the language's sounds changes nothing.

**2. A semicolon in a meaning's parentheses makes two meanings, and a wrong percentage.**
- Input: `brother (older; of a man),-tam,-lam` and `dog,-bwa,-pen`. Accept the first, and rule "dog" unrelated.
- Right: there are two meanings, so the grid has 1 shared, 1 different and 50%. The semicolon is inside a note, and in a cell of words such a one parts nothing.
- Seen: 2 shared, 1 different and 67%. The shared meanings are "brother (older" and "of a man)". The preview says nothing, and the card shows the meaning whole. With `sister (older; of a man),-kis,-kis` too, the queue pairs each "brother" with the other language's "sister", under "of a man)".

**3. An unrelated verdict on a short pair doesn't come back when it turns wholly regular.**
- Input: `sun,-ko,-o`, `sky,-kom,-om`, `ear,-kol,-ol`, `bow,-kos,-os`, `egg,-bim,-bim` and `net,-sam,-sam`. Rule "sun" and "sky" unrelated, and then accept the other four.
- Right: both come back. README.md says that an unrelated pair does "when it turns wholly regular", and sets no least length.
- Seen: only "sky" does. "sun" has no note under Verdicts, though both of its columns read "2× regular", its fit is 90, and its card says "From Ama, expect ∅ o in Bele", "as expected".

**4. README.md overstates the room for verdicts.**
- Input: a backup of 1,700 meanings in six languages, with stems of four sounds and 14,000 verdicts, half of them unrelated. Open it in Chromium.
- Right: it's saved, since README.md gives roughly 17,000 for such lists, at about 250 characters each. Or else README.md gives the lower figure.
- Seen: "Your changes couldn't be saved on this device." 12,000 did fit. A related verdict took about 250 characters, but an unrelated one about 400.

**5. A conflict isn't announced after another tab removes the word that's being edited.**
- Input: under `meaning,Ama,Bele,Cuma`, paste `ear,-tom,-lom,-rum` and `bow,-tak,-lak,-rak`. Accept tom ~ lom and lom ~ rum. Compare Ama and Cuma, open "bow", and click the pencil of -rak. Remove -rak in a second tab, and the first tab's editor goes. There, rule tom ~ rum unrelated.
- Right: the page says that there's a conflict, as README.md promises, and as it does if the editor wasn't open.
- Seen: it says only "tom ~ rum ruled unrelated."

### For the owner to decide

The first three follow README.md, but could mislead a linguist.

- **Should an expected sound go by its place in its own stem?** The ticket says so, but the lines go by the table, which counts two sounds at the later of their places. Accept `ear,-atam,-tam`, `bow,-atik,-tik`, `egg,-atus,-tus`, `net,-dom,-tom` and `dog,-des,-tes`. The card for `sun,-atak,-tak` says "From Bele, expect d ? ?". Yet Bele's first consonant t has the partner t by three roots, and d by only two.
- **Should a line depend on the word that it's predicting?** Pairs that share a stem with either word are left out, which can break a tie. Accept `ear,-tam,-lam`, `bow,-tik,-lik`, `net,-tom,-dom` and `dog,-tes,-des`, so that l and d have two roots each. `sky,-tak2,-sus` has no line, but `sun,-tak,-lik2`, with the same Ama stem, says "From Ama, expect d ? ?".
- **Should a hyphen before a suffix set the root aside?** The stem begins at the longest piece after the first, and in a tie at the later one. So ku-f-a, -p-a and lamb-a all have the stem a, and -bon-ana has ana, despite its leading hyphen. Nothing warns of it.
- **Should a bare prefix be a word?** `person,mu-/ba-ntu,mo-to` adds the word mu-, and queues mu ~ mo-to.
- **Should ditto marks be refused between commas, as they are between tabs?** `lobe,",-lom` and then `bow,",-lik` are valid CSV for one row. So Ama gets the words -lom and "bow" for "lobe", Bele gets -lik, and no problem is reported.
