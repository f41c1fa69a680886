       1
~------|---   #፡ የፊት፡ገበር   # ማስታወሻ
~------|---   # ፡ ቀሚስ
