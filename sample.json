{
  "zone": "Europe/London",
  "hours": ["mon-fri 09:00-17:00"],
  "teams": ["Leadership", "Platform", "Design", "Sales", "Support"],
  "people": [
    {"id": "margaret", "name": "Margaret Okafor", "title": "Chief Executive", "team": "Leadership"},
    {"id": "jose", "name": "José Núñez", "title": "Head of Product", "team": "Leadership",
     "manager": "margaret", "zone": "Europe/Madrid",
     "hours": ["mon-fri 09:00-14:00", "mon-thu 15:30-19:00"]},
    {"id": "robert", "name": "Robert Schmidt", "title": "Head of Customers", "team": "Leadership",
     "manager": "margaret", "zone": "America/New_York"},

    {"id": "krzysztof", "name": "Krzysztof Wałęsa", "nicknames": ["Kris"], "title": "Platform Lead",
     "team": "Platform", "manager": "jose", "zone": "Europe/Warsaw", "substitute": "linh",
     "absences": [{"from": "2027-01-06", "to": "2027-01-06", "reason": "Public holiday"}]},
    {"id": "siobhan", "name": "Siobhán O'Connor", "title": "Database Engineer", "team": "Platform",
     "contact": "ext. 2041", "manager": "krzysztof", "zone": "Europe/Dublin",
     "substitute": "krzysztof",
     "absences": [{"from": "2027-01-04", "to": "2027-01-15", "reason": "Vacation"}]},
    {"id": "linh", "name": "Nguyễn Thị Linh", "title": "Site Engineer", "team": "Platform",
     "contact": "ext. 2077", "manager": "krzysztof", "zone": "Asia/Ho_Chi_Minh",
     "hours": ["mon-fri 10:00-19:00"]},
    {"id": "sean", "name": "Seán Murphy", "title": "Engineer", "team": "Platform",
     "manager": "krzysztof", "zone": "Europe/Dublin"},

    {"id": "zoe", "name": "Zoë van der Berg", "title": "Design Lead", "team": "Design",
     "manager": "jose", "zone": "Europe/Amsterdam", "hours": ["mon,tue,thu 08:30-17:00"]},
    {"id": "priya", "name": "Priya Raman", "title": "Designer", "team": "Design", "manager": "zoe"},
    {"id": "soren", "name": "Søren Holm", "title": "Researcher", "team": "Design",
     "manager": "zoe", "zone": "Europe/Copenhagen",
     "absences": [{"from": "2026-11-01", "to": "2027-04-30", "reason": "Leave"}]},

    {"id": "francois", "name": "François Lefèvre", "title": "Sales Lead", "team": "Sales",
     "manager": "robert", "zone": "Europe/Paris",
     "absences": [{"from": "2027-01-05", "to": "2027-01-07", "substitute": "shawn"}]},
    {"id": "niamh", "name": "Niamh Byrne", "title": "Account Manager", "team": "Sales",
     "manager": "francois", "substitute": "joaquin",
     "absences": [{"from": "2027-01-04", "to": "2027-01-08", "reason": "Trade fair"}]},
    {"id": "joaquin", "name": "Joaquín Peña", "title": "Account Manager", "team": "Sales",
     "manager": "francois", "zone": "America/Mexico_City", "substitute": "niamh",
     "absences": [{"from": "2026-12-28", "to": "2027-01-08", "reason": "Vacation"}]},
    {"id": "shawn", "name": "Shawn Wright", "title": "Sales Engineer", "team": "Sales",
     "manager": "francois", "zone": "America/Chicago"},

    {"id": "xiao", "name": "Xiao Zhang", "title": "Support Lead", "team": "Support",
     "manager": "robert", "zone": "Asia/Singapore"},
    {"id": "lakshmi", "name": "Lakshmi Iyer", "nicknames": ["Lucky"], "title": "Night Support",
     "team": "Support", "manager": "xiao", "zone": "Asia/Kolkata", "hours": ["sun-thu 21:00-05:00"]}
  ]
}
