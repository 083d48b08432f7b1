expect usual_name("office.json") == "office.md" and usual_name("../team/office") == "office.md"
