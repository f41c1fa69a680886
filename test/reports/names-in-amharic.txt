        1
~------)=(------~   #: ፊት፣ ጀርባ
   ----) (----
