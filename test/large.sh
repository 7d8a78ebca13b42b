#!/bin/sh
# Compares policies of 5,000 buildings and 5,000 vehicles, each on a single line of XML.
set -eu

python3 - <<'PYTHON'
def write(file, numbers, applies, rest=""):
    items = "".join(
        f'<Building id="{n}" address="{n} Mill Road" value="900000"/><Vehicle vin="V{n}"/>'
        for n in numbers
    )
    coverages = "".join(
        f'<Coverage code="{code}"><Limit amount="500000" applies="{applies}"/>'
        '<Limit amount="9000000" per="aggregate"/><Deductible percent="2" of="45000"/>'
        "<Sublimit>900</Sublimit></Coverage>"
        for code in ["A", "B", "C", "D"]
    )
    period = 'effective="2027-02-01" expires="2028-02-01"'
    with open(file, "w") as out:
        out.write(f'<Policy insurer="X" currency="USD" {period}>')
        out.write(f"{items}{coverages}{rest}</Policy>")

write("expiring.xml", range(5000), "each")
write("pooled.xml", range(5000), "shared")
write("short.xml", range(1, 5000), "each")
write("swapped.xml", range(2500, 7500), "shared")
write("moved.xml", range(5000, 10000), "shared")

# Half the items are dropped, and the rest of the Building blanket is split into pairs.
pairs = "".join(
    f'<Change code="A" items="{n} {n + 1}"><Limit amount="500000"/></Change>'
    for n in range(2500, 5000, 2)
)
write("paired.xml", range(2500, 5000), "shared", f'<Endorsement form="E">{pairs}</Endorsement>')

# Each building's flood limit is cut and then reset, and all but one lose their Building limit.
limit = '<Limit amount="500000" applies="each"/>'
clauses = [f'<Change code="B" items="{n}"><Limit amount="1"/></Change>' for n in range(5000)]
clauses += [
    f'<Change code="B">{limit}</Change>',
    f'<Remove code="A"/><Add code="A"/><Change code="A" items="0">{limit}</Change>',
]
endorsements = "".join(f'<Endorsement form="E">{clause}</Endorsement>' for clause in clauses)
write("open.xml", range(5000), "each", endorsements)

# There are 10,000 buildings and no vehicles, and each building has a limit of its own.
buildings = "".join(
    f'<Building address="{n} Mill Road"><Coverage code="A"><Limit amount="{n}.01"/></Coverage>'
    "</Building>"
    for n in range(10000)
)
write("own.xml", [], "each", buildings)
PYTHON

cat > codes.csv <<'CSV'
insurer,code,coverage,applies_to
X,A,Building,building
X,B,Flood,building
X,C,Windstorm,building
X,D,Collision,vehicle
CSV

"$PROGRAM" --codes codes.csv expiring.xml pooled.xml short.xml > sheet.txt
grep -q '^Coverages  *20000 in force  *20000 NARROWER  *4 MISSING$' sheet.txt
test "$(grep -c ' covered  *NARROWER  *MISSING$' sheet.txt)" = 4
test "$(grep -c ' 500,000 SHARED by 5,000' sheet.txt)" = 20000

"$PROGRAM" --codes codes.csv expiring.xml open.xml > sheet.txt
test "$(grep -c '^Building  *covered  *MISSING (no limit)$' sheet.txt)" = 4999
test "$(grep -c '^  In doubt  *no  *yes$' sheet.txt)" = 5000
test "$(grep -c 'This clause may undo' sheet.txt)" = 1

"$PROGRAM" --changes --codes codes.csv expiring.xml pooled.xml short.xml > list.txt
test "$(grep -c '^NARROWER: ' list.txt)" = 4
test "$(grep -c '^    all 5,000 buildings in both policies$' list.txt)" = 3
test "$(grep -c '^MISSING: ' list.txt)" = 2
test "$(grep -c '^    all 4,999 vehicles in both policies$' list.txt)" = 2

"$PROGRAM" --changes --codes codes.csv pooled.xml swapped.xml paired.xml > list.txt
test "$(grep -c '^MISSING: ' list.txt)" = 10000
test "$(grep -c '^new: ' list.txt)" = 5000
test "$(grep -c '^None\.$' list.txt)" = 1
test "$(grep -c '^    all 2,500 .* in both policies$' list.txt)" = 23
test "$(grep -c ' -> 500,000 SHARED by 2 buildings ' list.txt)" = 1250

"$PROGRAM" --changes --codes codes.csv expiring.xml moved.xml > list.txt
test "$(grep -c '^NARROWER: .* (shared more widely)$' list.txt)" = 4
test "$(grep -c '^    The policy as a whole$' list.txt)" = 4

"$PROGRAM" --totals --codes codes.csv expiring.xml paired.xml > sheet.txt
grep -q '^Building  *2,500,000,000 (5,000 buildings)  *625,000,000 (2,500 buildings)$' sheet.txt
grep -q '^Flood  *2,500,000,000 (5,000 buildings)  *500,000 (2,500 buildings)$' sheet.txt
grep -q '^  *1,875,000,000 less$' sheet.txt

"$PROGRAM" --totals --changes --codes codes.csv expiring.xml own.xml > list.txt
grep -q '^Building  *2,500,000,000 (5,000 buildings)  *49,995,100 (10,000 buildings)$' list.txt
test "$(grep -c '  \[line 1, column [0-9]*]$' list.txt)" = 10000
grep -q '^  *2,450,004,900 less$' list.txt
