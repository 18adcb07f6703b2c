import server/scenarios { anonymous }
import ./main { play }
import ./office { Office, closing }

test "the export has each slice of the closed weeks, and only payroll gets it" with scenarios {
  play(() => {
    Office { ann, lena, pat, .. } = Office.with_week_approved()
    address = "/exports/2027-02-22"
    expect pat.get(address).body.lines().size == 1
    pat.send(closing(pat))
    expect pat.get(address).body.replace("\"", "").lines()[1..] == [
      "2027-02-22,Ann,Ann@example.com,BR-1,Bridge,1080,90",
      "2027-02-22,Ann,Ann@example.com,TU-1,Tunnel,1320,120",
    ]
    expect [ann, lena, anonymous()].map(other => other.get(address).status()) == [403, 403, 401]
  })
}
