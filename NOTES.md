# Notes

## Open questions
The spec is a brief, so the file formats and the statement notation are this program's own. Where a
statement can be read two ways, the program avoids recording an issue as held, since a library may
discard its copy on the strength of that record.

## Rules that must always hold
1. An issue listed as missing is never recorded as held.
2. A volume described only as incomplete leaves its issues uncertain.
3. Expanding the normalized statement gives exactly the same issues as the register.
4. The register has one record for each issue that a library holds, and a combined issue counts once.
5. An issue that was never published is never in the register, and a claim to hold it is reported.
6. No issue is in two bindings, and a missing issue is in none.
7. A run writes all of its files or none, and overwrites nothing.
