// Visa section, review of processing times
Visa applications are decided late

Staff
  Too few interviewing officers [Amara, Bo, Chen]
    Posts left vacant
      Hiring freeze [Amara, Dina, Emil, Farid]
      Slow security vetting
    Summer leave overlaps
  New clerks make errors
    No written checklist [Bo, Greta]
  One translator for Arabic [Farid]

Applicants
  Incomplete files [Chen, Dina, Greta]
    Unclear document list
      Website out of date [Emil, Chen]
    Photos the wrong size
  Missed interviews
    No reminders sent [Greta]

Procedures
  Every file is checked twice [Emil]
    No written checklist [Bo, Amara, Hana]
  Consul signs only on Fridays [Bo, Dina, Hana, Farid]
  Status calls interrupt work
    Website out of date [Hana, Emil]

Systems
  Case system is down each morning [Hana]
    Overnight sync overruns
    No local technician
      Hiring freeze [Amara, Chen, Greta]
  Fingerprints must be retaken
    Worn scanner glass

Other agencies
  Background checks take weeks [Amara, Farid]
    Referrals go by diplomatic bag
    Incomplete files [Dina]
  Courier collects twice a week

Premises
  Only two interview windows [Bo]
  Paper files go missing
    Archive is full
