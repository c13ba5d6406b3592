# Are These Words Related

A page for comparing word lists from related languages, made with Cameroon's Bantu languages in mind. It lines up two stems at a time, and you rule them related, borrowed or unrelated. The pairs that you accept build a table of sound correspondences. That table reranks the queue, proposes relatives whose meanings differ, and brings back verdicts that no longer fit.

It runs in the browser with no server, and saves your work there. It's written in Stet, whose pages are experimental, and it has only been tried in Chromium.

    stet run --watch    # serves it at http://127.0.0.1:8080
    stet test           # runs the tests, most of the page's in Chromium
    stet prove          # proves the claims
    stet release        # writes the site to site/dist

## Using it

The page opens on a **practice family** of three invented languages, with loans and changed meanings hidden in them. **True history** marks your verdicts. No real language's words come with the page.

For your own words, choose **Paste word lists** and copy them from a spreadsheet, or open a CSV file.

    meaning   Nyavu      Kumɛl
    water     mə-mɛ́ʔu    ma-mɛ́ɛk
    fish      tebu       rəb

- Press R, B or U for a verdict, L for later, and Ctrl+Z to undo.
- Click any count to see the pairs behind it.
- To line up a pair another way, pick a sound in each word. To correct a word or its prefix, click the pencil.
- Each language's prefixes and sounds of several letters are under **Words**.
- **Files** downloads the verdicts and the table as CSV, and backs up your lists.

## The rules that it keeps

**A pair never counts as evidence for itself.** It's proved that the count for each column of a pair, and for any rival to it, is that of the other accepted pairs, leaving out those that share a word or a stem with it. It's tested that a pair's own verdict changes nothing in its alignment or its fit.

**Borrowed words never support a correspondence.** It's proved that the table's pairs are exactly the related ones in which neither word is a loan, in any pair and against any language. Merging a word that's listed twice, so that no copy escapes this, is only tested.

**Sounds written with several letters stay whole.** It's proved that letters are grouped from left to right into the longest listed sound, with none lost, and that every alignment has each sound of both stems in one column, whole and in order. Reading text as letters, with their accents and tones, and finding the prefix are only tested.

**Every count in the table leads to exactly the accepted pairs behind it.** It's proved that each count is the size of its list of pairs, that the list has just the table's pairs that show the correspondence, and that no pair is in the table twice. That the page draws those counts and lists is only tested.

Also only tested are the fit and the order of the queue, the search across meanings, which verdicts come back, pasting, saving, undo, the invented families and all of the drawing. By hand, with 1,700 meanings in four languages and 1,000 verdicts, a verdict took about a tenth of a second.

## What it decides that the brief doesn't

- **Places.** Correspondences are counted apart for a stem's first consonant (C1), first vowel (V1), later consonants (C2) and later vowels (V2). The page knows no other conditioning, so a real split can look irregular until it has a few examples. Tone is shown but never compared.
- **Regular and irregular.** A column is regular if two other pairs show it. It's irregular if one of its sounds has another partner at that place, by three pairs to none or six to one. The fit is a weighted average for ordering the queue, and isn't a probability.
- **Second looks.** An accepted pair comes back when it has an irregular column that you hadn't seen. An unrelated one comes back when it turns wholly regular, and so does a borrowed one if it also shows a sound change.
- **Other meanings.** Such a pair is proposed when every column is regular, three sounds line up, and neither word is a loan or has a relative yet.
- **Loans.** Both words of a borrowed pair are loans, until you say which one is. Withdrawing the verdict clears them, and so does removing either word.
- **Alignments.** An accepted pair keeps the alignment that you saw. If one of its stems is changed later, it keeps its verdict and is lined up again by ear.
- **Prefixes.** A hyphen marks the stem, even inside what would be one sound, as in m-bwa. With several hyphens, the stem begins at the longest piece after the first. If under a third of a new language's words have a hyphen, common Bantu prefixes are guessed, and marked as guesses. Suffixes stay in the stem.
- **One word.** A form that's listed under several meanings is one word, and a number keeps two apart, as in ka and ka2. Of a singular and a plural with one stem and one meaning, only the first is pasted. Two accepted pairs with the same stems, such as "tree" and "medicine", don't support each other, but both count for a third.
- **Pasting.** A cell may have several words, and notes in parentheses. A word of over 40 characters, or a meaning with over 12 words in one language, is left out, and the preview says so.
- **Tabs.** Open tabs stay in step, and a change in one clears Undo in the others.

## The code

It's all in site/src. rules/ has the comparison and its claims, and invented/ has the practice families. Neither knows about the page. state/ has what's saved and what's on the screen, and views/ draws it.

The page uses Stet's look, data tables, dialogs, toasts, tabs, popover, tooltips, shortcuts, file buttons, icons and undo. The queue and the small table beside the pair aren't data tables, since nobody should re-sort the first, and the second is a cloud of counts whose full table has its own screen. The data table's grid was left too, since a word is corrected in a dialog that shows how it will be read.
