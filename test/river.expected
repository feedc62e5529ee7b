Given: not warned
  The chance of observing that was about 61.9% (619049225380797494586255212642613438677079207205243331845470710894637744501/1000000000000000000000000000000000000000000000000000000000000000000000000000)

wet(26): about 0.00102% (7919074901646782098586196412810896606508644817455680044081182845073009459077202033296548468909741/776077259436286292443545834651880678334453700755474100000000000000000000000000000000000000000000000000)
  Leading explanations
    1. jammed(25), rain(25)
       chance:     about 0.001019% (1/98100)
    2. jammed(24), jammed(25), rain(24)
       chance:     about 0.000001039% (1/96236100)
    3. jammed(23), jammed(24), jammed(25), rain(23)
       chance:     about 0.000000001059% (1/94407614100)
  Facts that matter most
    1. jammed(25)
       with it:    about 1.001% (7919074901646782098586196412810896606508644817455680044081182845073009459077202033296548468909741/791108317468181745610138465496310579341950765296100000000000000000000000000000000000000000000000000)
       without it: 0% (0)
    2. rain(25)
       with it:    about 0.1019% (1/981)
       without it: about 0.00000104% (80724514797622651361734927755462758476132974693737819001846919929388475527293265621701706159/7760772594362862924435458346518806783344537007554741000000000000000000000000000000000000000000000000)
    3. works(25)
       with it:    0% (0)
       without it: about 0.02002% (7919074901646782098586196412810896606508644817455680044081182845073009459077202033296548468909741/39555415873409087280506923274815528967097538264805000000000000000000000000000000000000000000000000000)
