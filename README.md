# labelfit
Finds the roomiest place for a label within a polygon with holes. NOTES.md has the rules.
