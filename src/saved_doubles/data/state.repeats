Æ®ÛRÈAp ´H2U¨<S}¾÷9ü~¸ÅÔ¸{ªTZ•çFœ