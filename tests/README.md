# Where each subject is tested

These go through the package's public calls. A few modules also have tests beside them in src/, and
test/ has two scripts that run very large inputs.

| Subject | Files |
|-|-|
| Notations, problems, and what's written and listed | find, rewrite |
| Which numbers make an angle, or aren't coordinates | fields, split_angles, unread_forms, other_numbers |
| The text beside a pair | swallowed_text, joined_numbers, numbered_rows, tabs, json |
| One label, and lists that are wrapped | lone_labels, wrapped_lists |
| Directions that are lone, loose, in brackets, units or minus signs | directions/ |
| What a heading is | headings/forms, headings/wrapped |
| Where a heading stands | headings/before, headings/after, headings/asides |
| What else a heading does | headings/south_west, headings/canceling, headings/heights |
| Column names in ordinary text | headings/column_names |
| `rewrite_table` | tables/ |
| Whole answers, on generated texts | model, messy_text, headings/model, tables/model |
| The examples in README.md's limits | limits |

helpers/ has what several of these share.
