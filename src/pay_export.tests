import server/scenarios { anonymous }
import ./main { play }
import ./office { Office, closing }

test "the export has each slice of the closed weeks, and only payroll gets it" with scenarios {
  play(() => {
    Office { ann, lena, pat, .. } = Office.with_week_approved()
    address = "/exports/2027-02-22"
    expect pat.get(address).body.lines().size == 1
    pat.send(closing(pat))
    expect pat.get(address).body.replace("\"", "").lines()[1..] == [
      "2027-02-22,Ann,Ann@example.com,BR-1,Bridge,1080,90",
      "2027-02-22,Ann,Ann@example.com,TU-1,Tunnel,1320,120",
    ]
    expect [ann, lena, anonymous()].map(other => other.get(address).status()) == [403, 403, 401]
  })
}

test "any date in a week gets that week's export" with scenarios {
  play(() => {
    pat = Office.with_week_approved().pat
    pat.send(closing(pat))
    expect pat.get("/exports/2027-02-{each(23..=28)}").body == pat.get("/exports/2027-02-22").body
    expect pat.get("/exports/9999-12-31").status() == 404
  })
}
