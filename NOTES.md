# Notes

## Open questions
- **Whose accent decides what a line's closing sound is?** The spec doesn't say. A pair has to work
  both in southern English and in General American, so the lexicon keeps every `r` and keeps apart
  the vowels that either accent keeps apart.
- **What makes "by then you can hear the missing word" true, if you face a gone thing first?** She
  loses her nerve, and doesn't call there until six echoes have been heard.
- **When is dawn?** When you ask for it, when input ends, or when the night's hours run out.

## Rules that must always hold
1. Every echo is the real closing sound of its line, and makes sense as a reply.
2. Every line of verse scans aloud.
3. No echo comes twice in a night, even under another spelling.
4. Within a seed, things stay put, whatever I type.
5. A farther thing answers later, and farther across the line.
6. A thing that has gone never answers, and I meet no blank before I've learned how echoes work.
7. Her mistakes come back in later verses, and she only repeats mistakes that she has made.
