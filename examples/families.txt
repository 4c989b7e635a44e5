# Three invented families. The kinds of care are declared in plans.txt.

family Maya
  people Maya
  year 2027
    Apr 12  Maya  checkup  $240
    Oct 3   Maya  office   $165    "flu"
    Oct 3   Maya  drugs    $42.50

family Parks
  people Ann, Bo, Cy
  year 2027
    Feb 9   Cy    office    $180     "earache"
    Mar 5   Bo    hospital  $12,000  "broken leg"
    Apr 2   Bo    therapy   $300     every 2 weeks until May 31
    Jun 20  Ann   checkup   $240
    Sep 14  Cy    hospital  $2,400   "stitches"
    Nov 8   Ann   hospital  $3,100   "scan"

# A quiet year, and then a hard one.
family Okafors
  people Ada, Eze
  year 2027
    Jan 10  Eze   drugs     $310     "insulin" every month
    May 17  Ada   checkup   $240
  year 2028
    Jan 10  Eze   drugs     $310     "insulin" every month
    Feb 21  Eze   hospital  $64,000  "bypass"
    Mar 6   Eze   therapy   $260     every week until Jul 31
    Aug 30  Ada   hospital  $21,000  "birth"
