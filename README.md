# Are These Words Related

A page for comparing word lists from related languages, made with Cameroon's Bantu languages in mind. It lines up two stems at a time, and you rule them related, borrowed or unrelated. The pairs that you accept build a table of sound correspondences. That table reranks the queue, proposes relatives whose meanings differ, and brings back verdicts that no longer fit. Your verdicts on all the languages are gathered into cognate sets, with the share of vocabulary that every two have in common.

It runs in the browser with no server, and saves your work there. It's written in Stet, whose pages are experimental, and it has only been tried in Chromium.

    stet run --watch    # serves it at http://127.0.0.1:8080
    stet test           # runs the tests, most of the page's in Chromium
    stet prove          # proves the claims
    stet release        # writes the site to site/dist

## Using it

The page opens on a **practice family** of three invented languages, with loans and changed meanings hidden in them. **True history** marks your verdicts. No real language's words come with the page.

For your own words, choose **Paste word lists** and copy them from a spreadsheet, or open a CSV file.

    meaning   Nyavu      Kumɛl
    water     mə-mɛ́ʔu    ma-mɛ́ɛk
    fish      tebu       rəb

- Press R, B or U for a verdict, L for later, and Ctrl+Z to undo. A pair stays put off until the page is reloaded, or one of its stems changes.
- Click any count to see the pairs behind it.
- To line up a pair another way, pick a sound in each word. To correct a word or its prefix, click the pencil.
- Each language's prefixes and sounds of several letters are under **Words**.
- **Sets** has the cognate sets and the grid of shared vocabulary. Open a set for its verdicts, or a count for its meanings.
- **Files** downloads the verdicts, the table, the sets and the grid as CSV, and backs up your lists.

A browser has room for roughly **12,000 verdicts** if half are unrelated, or 17,000 related ones, beside 1,700 meanings in six languages. That was measured in Chromium, which holds about five million characters, with stems of four sounds. A related verdict takes about 250 of them, an unrelated one about 400 and a word about 80, so longer words or lists leave room for fewer. Once it's full, the page says that it couldn't save.

## Expected stems

Under the alignment, a card has a line for each direction, such as "From Ama, expect l a k in Bele".

- Each sound of the stem is taken in order, at its place in that stem. The line has the partner that it has there by the most roots, or ∅ if that's its loss. It has ? if that partner has fewer than two roots, or another has as many.
- The roots are those of your other accepted pairs in the two languages. As with a column's count, the card's own pair is left out, and so is any that shares a word or a stem with it.
- Prefixes and tones are left out, and a sound that only the other language has isn't predicted. Lining the pair up by hand doesn't change the lines.
- A line that would be all ? isn't shown. One says **as expected** if it has no ?, and its sounds, without any ∅, are just those of the other word's stem.
- Click an expected sound, or a ∅, for the pairs that it comes from.

The lines are worked out from the table, so they follow every change. They aren't saved or downloaded, and they change no verdict, count, fit or order in the queue.

## Cognate sets

A related verdict joins two words, and a singular is joined to its listed plural. A **set** is all the words that a chain of joins connects, if they span two languages or more. A loan is in no set, and no chain passes through one. Sets aren't saved, but are worked out from the verdicts, so they follow every change. Correspondences are still counted for two languages at a time.

- **Conflicts.** An unrelated verdict between two words of one set is a conflict. The verdict that causes one is recorded, the page says so, and the set is marked. The page never changes a verdict to settle it.
- **Implied pairs.** Two words of the compared languages, with no verdict, are implied if they're in one set that has no conflict, whatever they mean. They come after the second looks and before other open pairs, by fit alone, and the card shows a shortest chain. One button accepts those whose every column is regular, except any that you've put off, as one step for Undo.
- **Shared vocabulary.** For every two languages, the grid takes each meaning for which both have a word that isn't a loan. It's *open* if one of those words is in a set with a conflict. Otherwise it's *shared* if a word from each language is in one set, *different* if each word in one language is kept apart from each in the other, and else *open*. Two words are kept apart by an unrelated verdict between them, or between words that chains connect to them. The percentage is shared ÷ (shared + different), with halves rounded up.

## The rules that it keeps

**A pair never counts as evidence for itself.** It's proved that a card counts just the table's other pairs, and leaves out any that shares a word or a stem with its own. It's also proved that giving, changing or withdrawing a pair's verdict doesn't change the alignment that the page suggests for it. Nor, while it's lined up the same way, does that change its counts, its fit, or which of its columns are regular or irregular. An accepted pair is shown as it was lined up when you accepted it.

**Borrowed words never support a correspondence.** It's proved that no pair in the table has a word that was ruled a loan, in any pair and against any language, or a singular or plural of one. It's proved that correcting a word or a language, pasting, and removing another word or language clear no loan, even one that's a loan only as a singular or plural. It's proved that the table has every other related pair, though two words count only once even if their plurals are accepted too. It's only tested that a form listed under two meanings becomes one word, and that a correction keeps no more loans than it has to.

**Sounds written with several letters stay whole.** It's proved that letters are grouped from left to right into the longest listed sound, with none lost, that tied letters then join those sounds and cut none, that a word's prefix and stem are together just those sounds, and that every alignment has each sound of both stems in one column, whole and in order. Where the prefix ends is only tested. So are which letter a raised one belongs to, which letters are tied, and that a letter matches the list without its tie bar.

**Every count in the table leads to exactly the accepted pairs behind it.** It's proved that each count is the size of its list of pairs, and that the list has just the table's pairs that show the correspondence, each of them once. The same goes for the count on a pair's column, whose list leaves out just the pairs that share a word or a stem with it.

**One root never makes a correspondence regular or irregular.** It's proved that a regular column has two other pairs behind it whose stems differ in both languages. So does any rival, which is the correspondence that makes a column irregular. It's proved that the table finds just the correspondences with two such pairs to be regular, and that each count's roots are those of its pairs. That the page colours and labels them accordingly is only tested.

**Words of different languages are in one set exactly when a chain with no loan connects them, and every conflict is marked.** Both are proved, and so is that the order of the verdicts changes neither. It's also proved that no loan is in a set, that a set without a conflict isn't marked, and that a set lists just the verdicts between its words. The rows' meanings and order, and the notice of a new conflict, are only tested.

**An implied pair isn't a verdict, and supports no correspondence until it's accepted.** That's proved, and so is that the queue marks just the implied pairs as implied and has them all, and that a card's chain is a real one and none is shorter. It's proved which pairs the button offers. That it then accepts just those, as they are lined up and in one step, is only tested.

**Every count in the grid leads to exactly the meanings behind it.** It's proved that every two languages have a cell, and that it has each meaning for which both have a word that isn't a loan, once, decided by the rules above. It's proved that each count is the size of its list, and that the percentage is rounded as it should be.

**An expected sound has at least two roots behind it, and more than any other partner.** That's proved of the roots that the card counts, which aren't always all of the sound's. They leave out pairs that share a word or a stem with the card's, and pairs where the sound was lined up with one at a later place. It's also proved that every other sound gets a ?, that a line is shown unless it's all ?, and that it says "as expected" just when it should. It's proved that giving, changing or withdrawing a pair's verdict doesn't change its own lines.

**The expected stems change no verdict, count, fit or order in the queue.** This isn't proved. They're worked out as the card is drawn, no other rule reads them, and it's tested that clicking one changes nothing.

**A tab never erases saved work that it hasn't shown.** It's proved that whatever saves a change has first made the call that catches up with other tabs. What that call does, and which changes are then refused, are only tested. A browser has no lock on its storage, so if two tabs save at the same instant, one change can still be lost.

These are proved too:

- A column is regular, seen, new or irregular by the thresholds below, and the rival that's named is the strongest.
- Every pair in the queue or among the verdicts is weighed against the present table. No verdict on the two languages is left out.
- A verdict comes back just when the rule on second looks says so, if the pair was accepted or has two sounds lined up. At present an unrelated or borrowed pair with fewer, such as ko ~ o, never comes back (see REVIEWS.md).
- The queue has the second looks first, then the implied pairs by fit, and then the rest by fit, less 15 if the meanings differ. It has every open pair that was found to share a meaning, and any other only if it's implied or meets the rule on other meanings. The page then moves the pairs that you've put off to the end, which is only tested.
- The page discards an unreadable save only after a yes. That nothing else loses the text, and that it's downloaded exactly, are only tested.
- Pasting or correcting a word changes no verdict, and removing one loses no verdict on other words. Pasting loses no word or meaning that was already there, and doesn't change the form of a word that has a hyphen.

### Where the proofs stop

The proofs begin once text has been read, and they end at what the page is given to draw. They say nothing about a call that panics or never ends. These are only tested:

- **Reading:** letters with their accents, tones, lengths and lookalikes, which of them are vowels, hyphens and spaces, the lists of sounds, and the keys and numbers by which two stems, forms or meanings are the same. The proofs about loans, plurals, shared stems and the grid rely on those keys.
- **Pasting:** which words go in, and with which meanings. The table knows a plural by a meaning that it shares with its singular, so its proofs rely on those.
- **Searching:** finding the pairs that share a meaning, that the search across meanings misses none, and that no pair is queued twice.
- **Columns:** that the sounds which were lined up are the ones that share a column, and the place at which a column counts. Every count, fit and expected stem relies on those.
- **Scoring:** that the likely alignment is the best one, the weights in the fit, and recording which columns you had seen to be regular or irregular when you gave a verdict.
- **The page:** that it hands the rules the present study, which list a click opens, and all of the drawing, downloading, saving, opening of older studies, undo and invented families.

Drawn sessions of pasting, correcting and judging are checked against a plain model of the table and the expected stems, and drawn families of four languages against one of the sets, the implied pairs and the grid. A saved study or a backup is checked as it's read, and is refused if a verdict names a missing word. By hand, in Chromium, with 1,700 invented meanings and 1,000 verdicts, a verdict took about a tenth of a second. With 600 verdicts on less regular words, where thousands of pairs are proposed by chance, it took under half a second. With 1,700 meanings in six languages and up to 8,600 verdicts, a verdict took 0.14 to 0.2 s, of which the sets took under 0.01 s. Opening Sets took about 0.15 s, and accepting 900 implied pairs about 0.3 s. The expected stems add under 0.01 s to a card. With 17,000 verdicts, a verdict took 0.4 s. An older study of six such languages takes up to half a second longer to open, until it's next saved.

## What it decides that the brief doesn't

- **Places.** Correspondences are counted apart for a stem's first consonant (C1), first vowel (V1), later consonants (C2) and later vowels (V2). The page knows no other conditioning, so a real split can look irregular until it has a few examples. Case is ignored. Tone is shown but never compared, though a raised H or L isn't read as tone. An accent is tone on a vowel, a nasal, l, r, w or y, and elsewhere it's part of the letter, as it is in č and ř. The vowels are the IPA's, with some older signs, but y is a consonant in every language. A lookalike, such as Greek ε or η, is read as the ɛ or ŋ that it stands for.
- **Sounds.** A new language starts with a list of common sounds of several letters, such as tsh, ŋkf, ɲdʒ and ŋgw, and with every vowel written twice. A doubled nasal vowel, such as ãã, is one sound only if it's listed. A language that's already saved keeps its list. A raised nasal straight before a consonant belongs to it, so taᵐba is t a ᵐb a, and taⁿ is t aⁿ. The list is matched as if there were no tie bars, and then each bar joins the letters under it, so nd͡ʒ and nt͡ɕ are one sound each. A sound with a bar is still counted apart from the same letters without one. In every language, a colon straight after a vowel and its accents is read as the length mark ː, and shown as it was typed, so ta:b and taːb are one word. Any other colon is ignored.
- **Older studies.** A study or a backup from an earlier version is read by the present rules, and keeps every word, verdict and loan. A plural that the new reading parts from a loan stays a loan. An accepted pair keeps its alignment if only a length mark or a raised nasal is read differently. If a stem has gained or lost a sound, as ku-f-a, nd͡ʒam and ma:tu have, the pair is lined up again by ear.
- **Roots.** Some accepted pairs have as many roots as they have different stems, in whichever language they have fewer. So "tree" and "medicine" with the same stems are one root, and so is one word with two partners. Standings, rivals, the likely alignment, the fit, proposals and second looks all go by roots. Counts are of pairs, and the full table and the list behind a count say when there are fewer roots, as in "2 pairs, 1 root".
- **Regular and irregular.** A column is regular if the other pairs that show it have two roots. It's irregular if one of its sounds has another partner at that place, by three roots to none or six to one. Of two rivals with as many roots, the first in the alphabet is named. The fit is a weighted average for ordering the queue, and isn't a probability.
- **Expected stems.** They go by the table's places, where two sounds that were lined up at different places count at the later one. The card keeps room for both lines, so that its buttons don't move when one is missing.
- **Second looks.** An accepted pair comes back when it has an irregular column that you hadn't seen. An unrelated one comes back when it turns wholly regular, and so does a borrowed one if it also shows a sound change.
- **Other meanings.** Such a pair is proposed when every column is regular, three sounds line up, and neither word is a loan or has a relative yet. An implied pair needs none of that. There's no cap on how many are proposed, though irregular lists can bring up thousands by chance.
- **Loans.** Both words of a borrowed pair are loans, until you say which one is, and so are their singulars and plurals. Withdrawing or changing the verdict clears them. Removing a word or a language doesn't, and nor does a correction or a pasted hyphen. A loan that has lost its verdict that way, or its tie to a borrowed singular or plural, stays one until it's cleared with the pencil, even if that verdict is withdrawn later. A word's editor gives each reason that it's a loan. A loan's stem under another meaning isn't a loan, so if e-tak "book" is one, mu-tak "student" still counts.
- **A set's row.** Its meanings are those of all its words, in the order of the alphabet. Its verdicts are listed with any conflict first.
- **Word of a conflict.** The notice stays until you open the set, dismiss it or settle the conflict, and a later conflict takes its place. Saying which word is the loan, or withdrawing a borrowed verdict, brings it too. A conflict that comes of a correction, a paste or a loan cleared with the pencil is only marked.
- **The button.** It asks only that every column is regular, however short the stems. If you've lined up the pair on the card by hand, it goes by that alignment.
- **Downloads.** The grid's CSV has a row for every two languages. In any CSV, a word that starts with a hyphen gets a ' before it, so that a spreadsheet doesn't take it for a formula.
- **Alignments.** An accepted pair keeps the alignment that you saw. If one of its stems is changed later, it keeps its verdict and is lined up again by ear.
- **Prefixes.** A hyphen marks the stem, even inside what would be one sound, as in m-bwa. A word that begins with a hyphen has no prefix. Otherwise, with several hyphens, the stem begins at the longest piece after the first, and in a tie at the later one, but never at a last piece of just one vowel. So ku-f-a has the stem f a. The rule has a limit: lamb-a and li-som-ele would get the stems a and ele, and have to be written -lamb-a and li-somele. If under a third of a new language's words have a hyphen, common Bantu prefixes are guessed, and marked as guesses. Suffixes stay in the stem.
- **Meanings.** Two are the same if they differ only in case, in the kind or number of spaces between their words, or in the kind of apostrophe, which may be typed as an accent or a prime. Each is shown as it was typed. A semicolon parts two meanings, unless it's inside parentheses that are closed. There it parts nothing, even in a CSV with semicolons between its cells. A meaning that an earlier version cut in two stays so until that word's meanings are edited. Pasting the list again adds the whole meaning beside the parts.
- **One word.** A form that's listed under several meanings is one word, and a number keeps two apart, as in ka and ka2. Two accepted pairs with the same stems, such as "tree" and "medicine", don't support each other. For a third they are two pairs, and one root.
- **Plurals.** Two forms are a singular and its plural if they share a meaning and a stem, whatever its tones, and have the same number or none. One digit at the end is a number, so e-tak1 and bi-tak3 are two words, and several digits are tones. Only the first is pasted, in one paste or over several, and it takes the other's meanings, even those that come in a later paste. Both can still be listed, if they first came under different meanings, or after a correction or a new prefix. Then their accepted pairs with one partner count once, and the page says which isn't counted.
- **Pasting.** A cell may have several words. Anything in parentheses there is a note, even inside a word, and nothing else is, so -ta(m)ba is -taba, and the letters of [sic] are sounds. Ditto marks between commas are read as CSV quotes, which join all that's between two of them into one cell. A cell that's just n/a, in any case, is empty, and n/a with a note is no word either. If a cell has a word with a hyphen before its stem, any other piece whose only hyphen is at its end is a bare prefix, and is left out. So mu-/ba-ntu is one word, and lamb-/lemb- is two. Words that are already saved stay. A word of over 40 characters is left out, and so are the pasted words of a meaning that would have over 12 in one language. A word with no hyphen takes a pasted one, but a paste never moves a hyphen, so write -mutu to say for good that a word has no prefix. The preview says when a word, a bare prefix or a hyphen is left out for these reasons.
- **An unreadable save.** If the page can't read what the browser saved, it starts afresh and keeps the old text. A warning offers to download that text exactly as it was, and stays until you discard it and confirm. Each such text is kept by itself. If the browser has no room for both it and new work, the page says that the new work couldn't be saved, and saves it once the old text is discarded.
- **Tabs.** Open tabs stay in step, and a change in one clears Undo in the others. An open editor keeps what's been typed, unless the change is to its own word or language. A tab that couldn't save keeps its changes until another tab saves. Then it gives them up, takes the other's work, and says so. A tab that has missed a save, as a frozen one may, catches up before it saves anything. It refuses a change, and says so, if that would replace something that it hadn't shown, or if the words that it was showing have changed.

## The code

It's all in site/src. rules/ has the comparison, the sets and their claims, with the longer proofs in rules/proofs/, and invented/ has the practice families. Neither knows about the page. state/ has what's saved and what's on the screen, and views/ draws it.

The page uses Stet's look, data tables, dialogs, toasts, tabs, popover, tooltips, shortcuts, file buttons, icons and undo. The queue and the small table beside the pair aren't data tables, since nobody should re-sort the first, and the second is a cloud of counts whose full table has its own screen. Nor are the pairs behind a count or a set's verdicts, which are lists of buttons. The data table's grid was left too, since a word is corrected in a dialog that shows how it will be read.
