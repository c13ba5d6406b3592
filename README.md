# Are These Words Related

This page compares word lists from related languages, and was made with Cameroon's Bantu languages in mind. It lines up two stems at a time, and you rule them related, borrowed or unrelated. The pairs that you accept build a table of sound correspondences. That table reranks the queue, proposes relatives whose meanings differ, and brings back verdicts that no longer fit. Your verdicts are also gathered into cognate sets, with the share of vocabulary that every two languages have in common.

It runs in the browser with no server, and saves your work there.

## Getting started

Run `stet run --watch`, and open http://127.0.0.1:8080. The page opens on a practice family of three invented languages, with loans and changed meanings hidden in them, and **True history** marks your verdicts on it. No real language's words come with the page.

For your own words, choose **Paste word lists**. You can copy them from a spreadsheet, open a CSV file, or paste this example.

```csv
meaning,Nyavu,Kumɛl
water,mə-mɛ́ʔu,ma-mɛ́ɛk
fish,tebu,rəb
```

Choose **Add to my lists**. The queue has "water" with a fit of 43, and then "fish" with 27. Choose **Related**, and the table gets m : m, ɛ : ɛɛ, ʔ : k and u : ∅, where ∅ stands for no sound. The card for "fish" now marks its last column "1× seen".

- R, B and U give a verdict, L puts the pair off, and Ctrl+Z undoes, unless a field or the Comparing menu has the focus.
- Click any count to see the pairs behind it.
- To line up a pair another way, pick a sound in each word. To correct a word, click its pencil.
- **Words** has each language's prefixes and its sounds of several letters.
- **Sets** has the cognate sets, which open their verdicts, and the grid of shared vocabulary, whose counts open their meanings.
- **Files** backs up your lists, and downloads the verdicts, the table, the sets and the grid as CSV.

## The rules that must always hold

The next section explains the terms, such as root, loan and set.

**A pair never counts as evidence for itself.** It's proved that a card counts just the table's other pairs, without any that shares a word or a stem with its own. It's proved that giving, changing or withdrawing a pair's verdict changes neither its suggested alignment nor its expected stems. Nor, while it's lined up the same way, does that change its counts, its fit, or which columns are regular or irregular. That the suggested alignment is the best one is only tested.

**Borrowed words never support a correspondence.** It's proved that no pair in the table has a word that was ruled a loan against any language, or its singular or plural. It's proved that the table has every other related pair, though two words count only once if their plurals are accepted too. It's proved that correcting a word or a language, pasting, and removing another word or language clear no loan, even one that's a loan only as a singular or plural. It's only tested that a form listed under two meanings becomes one word, and that a correction keeps no more loans than it has to.

**Sounds written with several letters stay whole.** It's proved that letters are grouped from left to right into the longest listed sound, with none lost, and that tied letters then join those sounds and cut none. It's proved that a word's prefix and stem are together just those sounds, and that every alignment has each sound of both stems in one column, whole and in order. Where the prefix ends is only tested. So are which letter a raised one belongs to, which letters are tied, and that a letter matches the list without its tie bar.

**Every count in the table leads to exactly the accepted pairs behind it.** It's proved that each count is the size of its list, and that the list has just the table's pairs that show the correspondence, each of them once. The same goes for a column's count, without the pairs that a card leaves out. It's only tested that sounds which were lined up share a column, and at which place a column counts. Every count, fit and expected stem relies on those two.

**One root never makes a correspondence regular or irregular.** It's proved that a regular column, or the rival that makes one irregular, has two other pairs behind it whose stems differ in both languages. It's proved that the table finds just the correspondences with two such pairs to be regular, and that each count's roots are those of its pairs. The colours and labels are only tested.

**Words of different languages are in one set exactly when a chain with no loan connects them, and every conflict is marked.** Both are proved, and so is that the order of the verdicts changes neither. It's also proved that no loan is in a set, that a set without a conflict isn't marked, and that a set lists just the verdicts between its words. The rows' meanings and order are only tested.

**An implied pair isn't a verdict, and supports no correspondence until it's accepted.** That's proved, and so is that the queue has all the implied pairs and marks no others, and that a card's chain is real and none is shorter. It's proved which pairs the button offers. That it then accepts just those, as they are lined up and in one step, is only tested.

**Every count in the grid leads to exactly the meanings behind it.** It's proved that every two languages have a cell, and that it has each of their meanings once, decided by the rules below. It's proved that each count is the size of its list, and that the percentage is rightly rounded. Which meanings are the same is only tested.

**An expected sound has at least two roots behind it, and more than any other partner.** That's proved of the roots that the card counts, which also leave out pairs where the sound was lined up with one at a later place. It's proved that every other sound gets a ?, and when a line is shown or says "as expected".

**The expected stems change no verdict, count, fit or order in the queue.** This isn't proved. No other rule reads them, and it's tested that clicking one changes nothing.

**Pasting or correcting a word changes no verdict, and removing one loses no verdict on other words.** That's proved, and so is that pasting loses no word or meaning, and changes no form that has a hyphen. Which words go in, and with which meanings, is only tested, and the proofs about plurals rely on those meanings.

**A tab never erases saved work that it hasn't shown.** It's proved that whatever saves a change has first made the call that catches up with other tabs. What that call does, and which changes are then refused, are only tested.

**An unreadable save is discarded only after a yes.** That's proved. It's only tested that nothing else loses its text, and that it's downloaded exactly.

The proofs begin once text has been read, and end at what the page is given to draw. They say nothing of a call that panics or never ends. They rely on the reading of letters, vowels, hyphens and lists of sounds, and on when two stems, forms or meanings are the same, all of which is only tested. So is the page itself, with its drawing, clicks, saving, downloads, Undo and invented families. Drawn sessions are checked against plain models of the table, the expected stems, the sets, the implied pairs and the grid.

## The other rules

These are only tested, unless they say that they're proved.

### Pasting

- Tabs, commas or semicolons part the columns, and spaces don't. Ditto marks between commas are CSV quotes, which join all that's between two of them into one cell.
- A cell may have several words. Only what's in parentheses is a note, even inside a word, so -ta(m)ba is -taba and the letters of [sic] are sounds. A note that's never closed takes the rest of a cell of words.
- A cell that's just n/a, in any case, is empty, and n/a with a note is no word either.
- If a cell has a word with a hyphen before its stem, any other piece whose only hyphen is at its end is a bare prefix, and is left out. So mu-/ba-ntu is one word, and lamb-/lemb- is two. One that's already saved stays.
- A word of over 40 characters is left out. So are the pasted words of a meaning that's listed over 12 times in one language, counting the words that it already has.
- A word with no hyphen takes a pasted one. Since a paste never moves a hyphen, -mutu says for good that a word has no prefix.
- The preview says when a word, a bare prefix or a hyphen is left out.

### Meanings, words and plurals

- Two meanings are the same if they differ only in case, in the kind or number of spaces, or in the kind of apostrophe, which may be an accent or a prime. Each is shown as it was typed.
- A semicolon parts two meanings. Inside parentheses that are closed it parts nothing, even in a CSV with semicolons between its cells.
- A form that's listed under several meanings is one word. One digit at the end is a number that keeps two words apart, as in ka and ka2, but several digits are tones.
- Two forms are a singular and its plural if they share a meaning and a stem, whatever its tones, and have the same number or none. Only the first is pasted, in one paste or over several, and it takes the other's meanings, even from a later paste.
- Both can still be listed, if they first came under different meanings, or after a correction or a new prefix. The page then says which of their pairs isn't counted.

### Letters and sounds

- Case is ignored. Tone is shown but never compared, though a raised H or L isn't read as tone. An accent is tone on a vowel, a nasal, l, r, w or y, and elsewhere it's part of the letter, as in č and ř.
- The vowels are the IPA's, with some older signs, but y is always a consonant. The page knows some lookalikes, and reads Greek ε and η as ɛ and ŋ, for example.
- A colon straight after a vowel and its accents is the length mark ː, and is shown as it was typed, so ta:b and taːb are one word. Any other colon is ignored.
- A new language starts with a list of common sounds, such as tsh, ŋkf, ɲdʒ and ŋgw, and every vowel written twice. A saved language keeps its list. A doubled nasal vowel, such as ãã, is one sound only if it's listed.
- A raised nasal straight before a consonant belongs to it, so taᵐba is t a ᵐb a, and taⁿ is t aⁿ.
- The list is matched as if there were no tie bars, and then each bar joins the letters under it, so nd͡ʒ and nt͡ɕ are one sound each. A sound with a bar is counted apart from the same letters without one.

### Prefixes

- A hyphen marks the stem, even inside what would be one sound, as in m-bwa. A word that begins with a hyphen has no prefix. Suffixes stay in the stem.
- With several hyphens, the stem begins at the longest piece after the first, and in a tie at the later one, but never at a last piece of just one vowel. So ku-f-a has the stem f a.
- If under a third of a new language's words have a hyphen, common Bantu prefixes are guessed, and marked as guesses.

### The table

- Correspondences are counted for two languages at a time, and apart for four places: a stem's first consonant (C1), first vowel (V1), later consonants (C2) and later vowels (V2). Two sounds that are lined up at different places count at the later one.
- An accepted pair keeps the alignment that you saw. If one of its stems changes, it keeps its verdict and is lined up again by ear.
- Some pairs have as many **roots** as they have different stems, in whichever language they have fewer. So "tree" and "medicine" with the same stems are one root, and so is one word with two partners. Regular columns, rivals, suggested alignments, fits, proposals and second looks all go by roots.
- Counts are of pairs. The full table and the list behind a count say when there are fewer roots, as in "2 pairs, 1 root".
- A column is **regular** if the other pairs that show it have two roots. It's **irregular** if one of its sounds has another partner at that place, its **rival**, by three roots to none or six to one. Otherwise it's seen or new. The strongest rival is named, and in a tie the first in the alphabet. All that is proved.
- The **fit** is a weighted average for ordering the queue, and isn't a probability.

### The queue

- Second looks come first, then implied pairs by fit, and then the rest by fit, less 15 if the meanings differ. That's proved, and so is that every pair is weighed against the present table, and that no verdict on the two languages is left out.
- A pair that you put off goes to the end, until the page is reloaded or one of its stems changes.
- A pair whose meanings differ is proposed when every column is regular, three sounds line up, and neither word is a loan or has a relative yet. It's proved that the queue has every open pair that was found to share a meaning, and others only if they meet this rule or are implied. It's only tested that the searches miss none, and that no pair is queued twice.
- An accepted pair comes back for a **second look** when it has an irregular column that you hadn't seen. An unrelated pair with two or more sounds lined up comes back when it turns wholly regular, and so does such a borrowed pair if it also shows a sound change. That's proved, but recording what you had seen is only tested.

### Expected stems

- A card has a line for each direction, such as "From Ama, expect l a k in Bele". Each sound of the stem is given, in order, the partner that's expected at its place in the table. That's ∅ for its loss, and ? if none is expected.
- Prefixes and tones are left out, and a sound that only the other language has isn't predicted. Lining the pair up by hand doesn't change the lines.
- A line that would be all ? isn't shown, but the card keeps room for it, so that the buttons don't move. A line says **as expected** if it has no ?, and its sounds, without any ∅, are just the other word's stem.
- An expected sound or a ∅ opens the pairs that it comes from. The lines follow every change, and aren't saved or downloaded.

### Loans

- Both words of a borrowed pair are **loans** until you say which one is, and so are their singulars and plurals. Withdrawing or changing the verdict clears them. A loan's stem under another meaning isn't a loan, so if e-tak "book" is one, mu-tak "student" still counts.
- A loan may lose its verdict when a word or a language is removed, or be parted from its borrowed singular or plural by a correction or a pasted hyphen. It then stays a loan until it's cleared with the pencil, even if that verdict is withdrawn later.
- A word's editor gives each reason that it's a loan.

### Cognate sets and shared vocabulary

- A related verdict joins two words, and a singular is joined to its listed plural. A **set** is all the words that a chain of joins connects, if they span two languages or more. Sets aren't saved, but follow every change. A set's row has all its words' meanings in the order of the alphabet, and its verdicts are listed with any conflict first.
- An unrelated verdict between two words of one set is a **conflict**. The verdict is recorded, and the page never changes one to settle a conflict.
- A conflict that comes of a verdict, of saying which word is the loan, or of withdrawing a borrowed verdict brings a notice, with one exception under Limits. It stays until you open the set, dismiss it or settle the conflict, or a later conflict takes its place. One that comes of a correction, a paste or a loan cleared with the pencil is only marked.
- Two words of the compared languages, with no verdict, are **implied** if they're in one set that has no conflict, whatever they mean. Their card shows a shortest chain.
- One button accepts the implied pairs whose every column is regular, however short their stems, except any that you've put off. It goes by any alignment that you've made on the card, and is one step for Undo.
- For every two languages, the **grid** takes each meaning for which both have a word that isn't a loan. It's *open* if one of those words is in a set with a conflict. Otherwise it's *shared* if a word from each language is in one set, *different* if each word in one language is kept apart from each in the other, and else *open*. Two words are kept apart by an unrelated verdict between them, or between words that chains connect to them. The percentage is shared ÷ (shared + different), with halves rounded up.

### Saving, tabs and files

- Open tabs stay in step, and a change in one clears Undo in the others. An open editor keeps what's been typed when another tab gives a verdict, or changes some other word or language.
- A tab that couldn't save keeps its changes until another tab saves. Then it gives them up, takes the other's work, and says so.
- A tab that has missed a save, as a frozen one may, catches up first. It refuses a change that would replace something that it hadn't shown, or any change if the words that it was showing have changed, and says so.
- A saved study or a backup is checked as it's read, and is refused if a verdict names a missing word.
- If the page can't read what the browser saved, it starts afresh and keeps the old text, each such text by itself. A warning offers it for download until you discard it. If there's no room for both it and new work, the page says so, and saves the work once the text is discarded.
- The grid's CSV has a row for every two languages. In any CSV, a word that starts with a hyphen gets a ' before it, so that a spreadsheet doesn't take it for a formula.

### Older studies

- A study or a backup from an earlier version is read by the present rules, and keeps every word, verdict and loan. A plural that the new reading parts from a loan stays a loan.
- An accepted pair keeps its alignment if only a lookalike, a length mark or a raised nasal is read differently. If a stem has gained or lost a sound, as ku-f-a, nd͡ʒam and ma:tu have, the pair is lined up again by ear.
- A meaning that an earlier version cut in two stays so until that word's meanings are edited. Pasting the list again adds the whole meaning beside the parts.

## Limits

**Large lists slow the page down, and can crash it.** With 1,700 meanings a verdict takes under a second, but with 5,000 irregular ones it can take over 20 seconds, and with 8,000 it took minutes and crashed the tab. That's because nothing caps the pairs that are proposed by chance, so split longer lists into studies of about 1,700 meanings, each in its own backup.

The page has these other known bugs.

- An unrelated or borrowed pair with fewer than two sounds lined up, such as ko ~ o, never comes back for a second look, so watch for a high fit under Verdicts.
- If another tab removes the word that you're editing, a conflict's notice is held back until you change screens, though Sets still marks the conflict.
- The lookalikes ↄ and ∂ aren't read as ɔ and ə, so replace them before you paste.
- Plurals and repeated rows count towards a meaning's 12 words, though they wouldn't become words, so take them out of a list that's refused.
- An open editor loses what's typed if another tab turns to the practice family, so save it first.
- After you choose under Comparing, that menu keeps the focus, so R and U do nothing and B can change the languages until you click the card.
- Words marks a loan's plural as a loan only while its language is being compared, though its editor always says so.
- True history counts a sound that both languages have lost as a law to find, which nobody can, so take any law with ∅ : ∅ off its total.

It also has these limits.

- A browser has room for roughly 12,000 verdicts if half are unrelated, or 17,000 related ones, beside 1,700 meanings in six languages. That's with stems of four sounds, and longer words or lists leave room for fewer. Once it's full, the page says that it couldn't save.
- Undo goes back 100 steps.
- A browser has no lock on its storage, so if two tabs save at the same instant, one change can be lost.
- The page knows no conditioning but the four places, so a real split can look irregular until it has a few examples.
- A suffix after a hyphen can be taken for the stem, so write lamb-a as -lamb-a, and li-som-ele as li-somele.
- The page has only been tried in Chromium, and Stet's pages are experimental.

## The code

`stet test` runs the tests, `stet prove` proves the claims, and `stet release` writes the site to site/dist. The code is in site/src.

- rules/ has the rules and their claims, with the longer proofs in rules/proofs/ and all that concerns older studies in rules/older/. There, a word's listed singular or plural is its *twin*, and a *direct loan* is one in its own right. invented/ has the practice families.
- state/ has the storage, the rule on tabs, Undo, the commands, and what's worked out for the screen. views/ draws it.
- The tests share rules/examples.tests for small studies, and driving.tests for steps on the page.

The page uses Stet's look, data tables, dialogs, toasts, tabs, popover, tooltips, shortcuts, file buttons, icons and undo. The queue isn't a data table, since nobody should re-sort it. Nor are the cloud of counts beside the pair, whose full table has its own screen, or the pairs behind a count or a set, which are lists of buttons. The data table's grid was left too, since a word is corrected in a dialog that shows how it will be read.
