# A belt, closed by hand
(---------------)
(   --- 12 ---  )
(     =)==(=    )
(------    -----)
