# Even-Odd Position Fuser
Merges compact position messages from several receivers, and decodes positions from even/odd pairs.
SPEC.md describes it, and NOTES.md has its rules.
