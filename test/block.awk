# Prints the fenced block of a Markdown file that has this `language`, and this `number` among those
# that do. readme.sh and importer.sh take README.md's examples out with it.
$0 == "```" { inside = 0 }
inside { print }
$0 == "```" language { inside = ++count == number }
