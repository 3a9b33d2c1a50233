# Notes

## Open questions about the spec
- **Who is the supplier?** The spec doesn't say, so it's taken from the file's name.
- **Is a cost for the pack or for one unit, and in which currency?** Nothing is converted. The price
  list gives the heading that each cost came from, and its currency where the file states one.

## Rules that must always hold
1. If two columns could both be my cost, I'm asked, and nothing from that file is imported until I
   answer.
2. A column that's headed as a retail price is never my cost, unless I chose it myself.
3. A decimal comma never makes something a hundred times dearer. A price that can be read in two
   ways waits until I've said which.
4. Every row either comes through or is set aside with a reason.
5. What I correct is remembered for that supplier, and is never used for another one, or for a
   choice that I wasn't shown.
6. My suppliers' files are never changed.
