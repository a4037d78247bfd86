# Milk tanker collection docket
A full-screen form for the driver of a milk tanker.

    stet build -o tmp/docket
    tmp/docket --new examples/route.json tmp/tanker
