        1
~------)=(------~   #፡ ፊት፥ ጀርባ
   ----) (----
